// What the forms for routes, trucks and drivers share.
import calls
import unicode
import widgets/dialog
import widgets/toasts
import ../rules/model { Name }

// A click outside doesn't close it, so a slip can't lose what's been typed.
pub view FormDialog(title: Str, opened_with: Name?, name_now: Name?, on.close, children: view()) {
  // Another tab may remove what's being edited, or open a board on which its id means something
  // else. Only its name can tell.
  task close_when_the_name_goes {
    run while name_now != opened_with

    if opened_with is some(was) and name_now is some(now) {
      // This stays until it's dismissed, since the supervisor is looking at the other tab.
      toasts.show(
        "Another tab changed {was} to {now}, so its form was closed and nothing was saved.",
        kind: :warning,
        duration: 0s,
      )
    }

    on.close()
  }

  <dialog.AlertDialog aria-label={title} on.close={on.close()}>
    <h2>{title}</h2>
    children()
  </dialog.AlertDialog>
}

pub view Fields(children: view()) { <div class="fields">children()</div> }

// The div keeps a field's message under it, and not in the grid's next cell.
pub view NumberField(label: Str, unit: Str, ...input) {
  <div>
    <label>
      {label}
      <span class="input">
        <input inputmode="decimal" autocomplete="off" aria-label="{label} in {unit}" .../>
        <span>{unit}</span>
      </span>
    </label>
  </div>
}

pub view FormButtons(can_remove: Bool, on.remove, on.cancel) {
  <footer>
    if can_remove {
      <button type="button" class="ghost danger remove" on.click={on.remove()}>"Remove"</button>
    }
    <button type="button" on.click={on.cancel()}>"Cancel"</button>
    <button class="primary">"Save"</button>
  </footer>
}

// Trims a name, and stops the form if people would confuse it with one of the others.
pub fn unused_name(typed: Name, others: [Name]) -> Name {
  name = Name.of(unicode.trim(typed)) else fail calls.invalid("Enter a name.", field: "name")
  if others.any(other => unicode.name_key(other) == unicode.name_key(name)) {
    fail calls.invalid("{name} is already on the board.", field: "name")
  }

  name
}
