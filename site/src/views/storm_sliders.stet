// The forecast, and how long a load of salt takes.
import ../plan
import ../rules/forecast { total_snow }

pub view StormSliders() {
  live storm = plan.board.storm

  <div class="sliders" role="group" aria-label="The storm" on.change={plan.end_slide()}>
    <Slider label="Snowfall" reading="{@storm.inches_an_hour} in/h">
      <input
        type="range"
        aria-label="Snowfall"
        min="0.1"
        max="5"
        step="0.1"
        value={@storm.inches_an_hour}
        on.input={plan.slide_storm(it => it.inches_an_hour = value)}
      />
    </Slider>
    <Slider label="Storm length" reading="{@storm.hours} h, {total_snow(@storm)} in total">
      <input
        type="range"
        aria-label="Storm length"
        min="1"
        max="48"
        value={@storm.hours}
        on.input={plan.slide_storm(it => it.hours = value)}
      />
    </Slider>
    <Slider label="Loading salt" reading="{@storm.load_minutes} min a trip">
      <input
        type="range"
        aria-label="Loading salt"
        min="0"
        max="45"
        value={@storm.load_minutes}
        on.input={plan.slide_storm(it => it.load_minutes = value)}
      />
    </Slider>
  </div>
}

view Slider(label: Str, reading: Str, children: view()) {
  <label><span>{label}</span><b>{reading}</b>children()</label>
}
