// The button that plans the whole district, and the dialog that offers the plan.
import calls
import icons { Icon }
import worker
import widgets/dialog
import widgets/toasts
import ../board_store
import ../rules/planning/planner { Outcome }
import ../rules/planning/selection { Selection, is_just_applied }
import ./plan_preview { PlanPreview, PlanWarnings }

pub view PlanDistrict() {
  var is_open = false

  <button class="primary" on.click={@is_open = true}>
    <Icon name={icons.route}/>"Plan the district"
  </button>
  if @is_open { <PlanDialog on.close={@is_open = false}/> }
}

type Progress = planning | failed | done(Outcome)

view PlanDialog(on.close) {
  var progress = Progress.planning
  var refusals = 0
  var selection: Selection? = none

  // A worker does the search, so the page never hangs, and closing the dialog stops it.
  task make_plan {
    restart on @refusals

    board = board_store.newest_board()
    outcome = await worker.run(() => planner.plan_district(board))
    @progress = if outcome is some(found) { :done(found) } else { :failed }
    @selection = outcome?.proposal.map(proposal => Selection(proposal))
  }

  fn press_apply(shown: Selection) {
    if apply(shown) {
      toasts.show("The plan has been applied.")
      on.close()
    } else {
      @progress = :planning
      @selection = none
      @refusals += 1
    }
  }

  <dialog.AlertDialog class="district-plan" aria-label="Plan the district" on.close={on.close()}>
    <h2 tabindex="-1" autofocus>"Plan the district"</h2>
    if @refusals > 0 {
      <p class="alert warning" role="alert" key={@refusals}>
        "The board has changed since that plan was made, so nothing was applied. "
        "The district has been planned afresh."
      </p>
    }
    <div class="standing" role="status">
      match @progress {
        :planning => <p>"Planning…"</p>
        :failed => <p>"The planner couldn't be loaded. Check the connection, and try again."</p>
        :done(outcome) => <Standing outcome={outcome}/>
      }
    </div>
    if @selection is some(shown) {
      <PlanPreview
        selection={shown}
        on.tick={if edit @selection is some(ticks) { ticks.set_ticked(value.0, value.1) }}
      />
    }
    <footer>
      if @selection is some(shown) { <PlanWarnings selection={shown}/> }
      <button on.click={on.close()}>"Cancel"</button>
      if @selection is some(shown) {
        <button
          class="primary"
          disabled={shown.objection() is not none}
          on.click={press_apply(shown)}
        >
          "Apply"
        </button>
      }
    </footer>
  </dialog.AlertDialog>
}

view Standing(outcome: Outcome) {
  if outcome.proposal is none { <p><strong>"No better plan found"</strong></p> }
  match outcome.certainty {
    :settled => {}
    :may_be_bettered => <p class="muted">
      "This board is too large to try every plan, so a better plan may exist."
    </p>
    :stopped_early => <p class="muted">
      "This board is so large that the search stopped early. A better plan may exist."
    </p>
  }
}

// Returns false, and changes nothing, if the board isn't the one that the plan was made for. The
// dialog says so itself, so a refusal's notice isn't wanted.
fn apply(selection: Selection) -> Bool {
  board_store.change_unless_stale(board => {
    claim is_just_applied(selection, old board, board)

    selection.apply(edit board)
  }) catch calls.CallError(_) {
    false
  }
}
