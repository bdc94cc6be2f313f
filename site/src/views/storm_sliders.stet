// The forecast, and how long a load of salt takes.
import ../board_store
import ../rules/forecast { total_snow }
import ../rules/model { InchesAnHour, LoadMinutes, Storm, StormHours }

type Setting = snowfall(InchesAnHour) | length(StormHours) | loading(LoadMinutes)

fn Setting.applied_to(self, storm: Storm) -> Storm {
  match self {
    :snowfall(inches_an_hour) => Storm { ..storm, inches_an_hour }
    :length(hours) => Storm { ..storm, hours }
    :loading(load_minutes) => Storm { ..storm, load_minutes }
  }
}

// A browser moves the knob as a finger lands. If it then scrolls, it cancels the pointer, but may
// go on moving the knob until the touch ends. So what a finger sets is saved only if it lifts
// uncanceled.
type Finger = off | landed | holding(Setting) | canceled

pub view StormSliders() {
  live storm = board_store.board.storm
  var finger = Finger.off

  fn slide(setting: Setting) {
    match @finger {
      :off => board_store.slide_storm(it => it = setting.applied_to(it))
      :landed => @finger = :holding(setting)  // This may yet be a scroll, so the figures wait.
      :holding(_) => {
        @finger = :holding(setting)
        board_store.preview_storm(setting.applied_to(@storm))
      }
      :canceled => {}
    }
  }

  fn lift() {
    if @finger is :holding(setting) {
      _ = board_store.change_newest(board => board.storm = setting.applied_to(board.storm))
    }

    forget_setting(:off)
  }

  fn forget_setting(next: Finger) {
    @finger = next
    board_store.preview_storm(none)
  }

  <div
    class="sliders"
    role="group"
    aria-label="The storm"
    on.change={board_store.end_slide()}
    on.pointerdown={forget_setting(if event.touch or event.pen { :landed } else { :off })}
    on.pointerup={lift()}
    on.pointercancel={forget_setting(:canceled)}
    on.touchend={forget_setting(:off)}
    on.touchcancel={forget_setting(:off)}
    on.keydown={forget_setting(:off)}
  >
    <Slider label="Snowfall" reading="{@storm.inches_an_hour} in/h">
      <input
        type="range"
        aria-label="Snowfall"
        min="0.1"
        max="5"
        step="0.1"
        value={@storm.inches_an_hour}
        on.input={slide(:snowfall(value))}
      />
    </Slider>
    <Slider label="Storm length" reading="{@storm.hours} h, {total_snow(@storm)} in total">
      <input
        type="range"
        aria-label="Storm length"
        min="1"
        max="48"
        value={@storm.hours}
        on.input={slide(:length(value))}
      />
    </Slider>
    <Slider label="Loading salt" reading="{@storm.load_minutes} min a trip">
      <input
        type="range"
        aria-label="Loading salt"
        min="0"
        max="45"
        value={@storm.load_minutes}
        on.input={slide(:loading(value))}
      />
    </Slider>
  </div>
}

view Slider(label: Str, reading: Str, children: view()) {
  <label><span>{label}</span><b>{reading}</b>children()</label>
}
