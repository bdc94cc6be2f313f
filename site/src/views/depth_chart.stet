// How deep the snow gets at one spot on a route, through the storm.
import ../rules/forecast { Buildup }
import ../rules/model { Storm, Tenths }
import ../rules/report { RouteReport }

const plot_pixels = 140

pub view DepthChart(report: RouteReport, storm: Storm) {
  live target_depth = forecast.snow_after(report.route.target_minutes, storm)
  live top = max(@target_depth.units, report.deepest_snow.units)
  live target_y = plot_pixels - plot_pixels * @target_depth.units / @top

  <figure data-status={report.status}>
    <figcaption>"Snow on one lane, through the storm"</figcaption>
    <svg
      class="chart"
      height={plot_pixels + 20}
      role="img"
      aria-label="The snow reaches {report.deepest_snow} inches."
    >
      // In here, x is in minutes and y is in tenths of an inch.
      <svg
        viewBox="0 {-@top} {storm.hours * 60} {@top}"
        preserveAspectRatio="none"
        height={plot_pixels}
      >
        <polygon points={forecast.buildups(report.service, storm).map(corners).join(" ")}/>
      </svg>
      <line x2="100%" y1={@target_y} y2={@target_y}/>
      <text class="limit" y={@target_y - 6}>"{@target_depth} in falls in the target time"</text>
      for hour in 0..=storm.hours {
        if hour % storm.hours.ceil_div(6) != 0 { continue }
        <text x="{F64(hour * 100) / F64(storm.hours)}%" y={plot_pixels + 16} text-anchor="middle">
          "{hour} h"
        </text>
      }
    </svg>
  </figure>
}

fn corners(buildup: Buildup) -> Text {
  "{buildup.from},0 {buildup.to},{-buildup.depth.units} {buildup.to},0"
}
