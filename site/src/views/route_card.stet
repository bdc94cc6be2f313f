// One route, with its figures.
import icons { Icon }
import ../rules/model { Route }
import ../rules/report { RouteReport }
import ./advice { Advice }
import ./road { Road }
import ./route_form { RouteForm }
import ./words { amount }
import ./working { Working }

pub view RouteCard(report: RouteReport, children: view()) {
  var shows_working = false
  var edited: Route? = none
  live route = report.route

  <section
    class="route panel"
    id={card_id(@route)}
    aria-label={@route.name}
    data-status={report.status}
    tabindex="-1"
  >
    <header>
      <div class="shield" data-priority={@route.priority} aria-hidden="true">
        "P{@route.priority.rank}"
      </div>
      <div class="title">
        <div class="row"><h2>{@route.name}</h2><Verdict report={report}/></div>
        <p class="facts muted">
          "{@route.priority.label} · {amount(@route.miles)} mi · "
          "{@route.lanes.with_noun("lane", "lanes")} each way · target {@route.target_minutes} min"
        </p>
      </div>
      <Figures report={report}/>
      <div class="buttons screen-only">
        <button
          class="ghost icon"
          aria-label="Show the math for {@route.name}"
          data-tip="Show the math"
          on.click={@shows_working = true}
        >
          <Icon name={icons.calculator}/>
        </button>
        <button
          class="ghost icon"
          aria-label="Edit {@route.name}"
          data-tip="Edit route"
          on.click={@edited = @route}
        >
          <Icon name={icons.pencil}/>
        </button>
      </div>
    </header>
    <Road route={@route} service={report.service}/>
    children()
    if report.status != :on_target { <Advice route={@route}/> }
  </section>
  if @edited is some(opened) {
    <RouteForm opened={opened} on.close={@edited = none}/>
  }
  if @shows_working {
    <Working report={report} on.close={@shows_working = false}/>
  }
}

pub fn card_id(route: Route) -> HtmlName { "route-{Int(route.id)}" }

view Verdict(report: RouteReport) {
  <span class="verdict">
    match report.status {
      :on_target => <Icon name={icons.check}/>
      :late => <Icon name={icons.clock}/>
      :uncovered => <Icon name={icons.triangle_alert}/>
    }
    {words.verdict(report.service, report.route)}
  </span>
}

view Figures(report: RouteReport) {
  <dl class="figures">
    if report.service is :covered(cover) {
      <div>
        <dt>"Refills"</dt>
        <dd class="refills">"{cover.circuit.trips} " <small>"a circuit"</small></dd>
      </div>
      <div>
        <dt>"Cleared every"</dt><dd class="gap">"{cover.gap_minutes} " <small>"min"</small></dd>
      </div>
    } else {
      <div><dt>"Cleared"</dt><dd class="gap">"Never"</dd></div>
    }
    <div>
      <dt>"Deepest snow"</dt><dd class="depth">"{report.deepest_snow} " <small>"in"</small></dd>
    </div>
  </dl>
}
