// The first click of a double click can put another button under the pointer, and the second
// mustn't press that one.
pub fn is_first_click(click: PointerEvent) -> Bool { click.click_count <= 1 }
