// Who drives what and where, to print and pin up in the shed.
import icons { Icon }
import extra/data_table { column }
import ../board_store
import ../rules/roster

pub view CrewSheet() {
  live columns = [
    column("truck", "Truck"),
    column("driver", "Driver"),
    column("route", "Route"),
    column("duty", "Duty"),
    column("mph", "Pace (mph)"),
    column("refills", "Refills a circuit"),
    column("circuit_minutes", "Circuit (min)"),
    column("start_minute", "Sets off after (min)"),
  ]
  live sheet = data_table.table(
    roster.lines(board_store.board),
    line => "{line.id}",
    @columns,
    is_paged: false,
  )

  <section class="panel stack">
    <div class="row screen-only">
      <data_table.Search table={@sheet} label="Search the crew sheet"/>
      <button class="end" on.click={Window.print()}><Icon name={icons.printer}/>"Print"</button>
    </div>
    // The search box isn't printed, so without this, part of the sheet would pass for all of it.
    if @sheet.total is some(shown) and shown < board_store.board.trucks.size {
      <p class="alert warning">
        "Showing only {shown} of {board_store.board.trucks.size.with_noun("truck", "trucks")}, "
        "from a search for “{@sheet.shown_query.search}”."
      </p>
    }
    <data_table.Table table={@sheet} label="Crews" empty="There are no trucks yet."/>
  </section>
}
