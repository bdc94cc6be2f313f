// A slide of the storm's sliders that's in progress, and when what it sets is to be saved.
//
// What a mouse or a key sets is saved at once. What a finger sets is held back, because a browser
// moves the knob as a finger lands. If it then scrolls, it cancels the pointer, but may go on
// moving the knob until the touch ends. So a finger's setting is saved only if it lifts uncanceled.
import ./rules/model { InchesAnHour, LoadMinutes, Storm, StormHours }

pub type Setting = snowfall(InchesAnHour) | length(StormHours) | loading(LoadMinutes)

pub fn Setting.applied_to(self, storm: Storm) -> Storm {
  match self {
    :snowfall(inches_an_hour) => Storm { ..storm, inches_an_hour }
    :length(hours) => Storm { ..storm, hours }
    :loading(load_minutes) => Storm { ..storm, load_minutes }
  }
}

pub type Gesture =
  | knob_moves(Setting)
  | knob_settles  // That ends a drag by the mouse, or one press of a key.
  | finger_lands
  | finger_lifts
  | finger_is_canceled
  | finger_is_gone  // The touch is over, or a mouse or a key has taken its place.

type Finger = off | landed | holding(setting: Setting, preview: Storm?) | canceled

pub type Slide {
  finger: Finger = :off,
  pub readonly has_undo_step: Bool = false,  // The knob's further moves belong to that step.
}

pub fn Slide.new() -> Slide { Slide {} }

// Returns the storm to show in place of the saved one, while a finger slides.
pub fn Slide.preview(self) -> Storm? {
  :holding(_, preview) = @finger else return none
  preview
}

pub fn Slide.setting_to_save(self, gesture: Gesture) -> Setting? {
  match (gesture, @finger) {
    (:knob_moves(setting), :off) => setting
    (:finger_lifts, :holding(setting, _)) => setting
    else => none
  }
}

pub fn Slide.follow(edit self, gesture: Gesture, shown: Storm) {
  match gesture {
    :knob_moves(setting) => match @finger {
      :off => @has_undo_step = true
      :landed => @finger = :holding(setting, none)  // It may yet scroll, so the figures wait.
      :holding(_, _) => @finger = :holding(setting, setting.applied_to(shown))
      :canceled => {}
    }
    :knob_settles => @end_undo_step()
    :finger_lands => @finger = :landed
    :finger_lifts | :finger_is_gone => @finger = :off
    :finger_is_canceled => @finger = :canceled
  }
}

pub fn Slide.end_undo_step(edit self) { @has_undo_step = false }
