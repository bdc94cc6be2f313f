// The forecast, and how long a load of salt takes. slide.stet says what each gesture does.
import ../board_store { slide_storm }
import ../rules/forecast { total_snow }

pub view StormSliders() {
  live storm = board_store.board.storm

  <div
    class="sliders"
    role="group"
    aria-label="The storm"
    on.change={slide_storm(:knob_settles)}
    on.pointerdown={slide_storm(
      if event.touch or event.pen { :finger_lands } else { :finger_is_gone }
    )}
    on.pointerup={slide_storm(:finger_lifts)}
    on.pointercancel={slide_storm(:finger_is_canceled)}
    on.touchend={slide_storm(:finger_is_gone)}
    on.touchcancel={slide_storm(:finger_is_gone)}
    on.keydown={slide_storm(:finger_is_gone)}
  >
    <Slider label="Snowfall" reading="{@storm.inches_an_hour} in/h">
      <input
        type="range"
        aria-label="Snowfall"
        min="0.1"
        max="5"
        step="0.1"
        value={@storm.inches_an_hour}
        on.input={slide_storm(:knob_moves(:snowfall(value)))}
      />
    </Slider>
    <Slider label="Storm length" reading="{@storm.hours} h, {total_snow(@storm)} in total">
      <input
        type="range"
        aria-label="Storm length"
        min="1"
        max="48"
        value={@storm.hours}
        on.input={slide_storm(:knob_moves(:length(value)))}
      />
    </Slider>
    <Slider label="Loading salt" reading="{@storm.load_minutes} min a trip">
      <input
        type="range"
        aria-label="Loading salt"
        min="0"
        max="45"
        value={@storm.load_minutes}
        on.input={slide_storm(:knob_moves(:loading(value)))}
      />
    </Slider>
  </div>
}

view Slider(label: Str, reading: Str, children: view()) {
  <label><span>{label}</span><b>{reading}</b>children()</label>
}
