// The claims, each with what came of its trials.
import icons { Icon }
import widgets/menus
import ../rules/conjecture { Conjecture, Kind }
import ../rules/trials { Report, trial_count }
import ../state/edits
import ../state/hand
import ../state/review
import ../state/scene
import ../state/work
import ../words/claims
import ./icon_button { IconButton }

pub view ClaimList() {
  <section aria-label="Claims" tabindex="-1">
    <header>
      <h2>"Claims"</h2>
      <menus.Menu
        class="small"
        class.primary={work.lesson is not some(:challenge(_))}
        disabled={work.sheet.construction.steps.is_empty()}
      >
        view label() { "Make a claim" <Icon name={icons.chevron_down}/> }
        for kind in Kind.all {
          <menus.MenuItem on.click={hand.choose(:assert(kind))}>{kind.title}</menus.MenuItem>
        }
      </menus.Menu>
    </header>
    if work.sheet.assertions.is_empty() {
      <p class="muted">
        "Does something look equal, square or parallel? Claim it, and it's tried in {trial_count} positions."
      </p>
    }
    for index, assertion in work.sheet.assertions key index {
      <ClaimCard index={index} conjecture={assertion.conjecture} report={work.reports[index]}/>
    }
  </section>
}

view ClaimCard(index: Size, conjecture: Conjecture, report: Report) {
  live statement = claims.statement(conjecture, scene.construction)
  live verdict = report.verdict()
  live is_shaking =
    review.current is some(shown) and shown.index == index and shown.stage == :shaking

  task come_into_view {
    run while review.current?.index == index

    Window.scroll_into_view("claim-{index}")
  }

  <article
    id="claim-{index}"
    class="claim {@verdict.name}"
    class.shaking={@is_shaking}
    class.marked={scene.marked_index == index}
    on.pointerenter={scene.point_out(:assertion(index))}
    on.pointerleave={scene.point_out(none)}
    on.focusin={scene.point_out(:assertion(index))}
    on.focusout={scene.point_out(none)}
  >
    <header>
      <h3>{@statement}</h3>
      <IconButton class="small" label="Withdraw this claim" on.click={edits.withdraw(index)}>
        <Icon name={icons.x}/>
      </IconButton>
    </header>
    <Measurements conjecture={conjecture}/>
    <TrialGrid report={report}/>
    <p class="verdict" role="status">
      if @is_shaking { "Shaking…" } else { {claims.headline(report)} }
    </p>
    <small>{claims.caveat(report)}</small>
    <footer>
      <button type="button" class="small" on.click={review.shake_again(index)}>
        <Icon name={icons.dices}/>"Shake again"
      </button>
      if @verdict == :failed and not @is_shaking {
        <button type="button" class="small show" on.click={review.show_failure(index)}>
          <Icon name={icons.search}/>"Show where it fails"
        </button>
      }
    </footer>
  </article>
}

view Measurements(conjecture: Conjecture) {
  live measured = claims.measurements(conjecture, scene.construction, scene.figure)

  <p class="measured">
    if @measured.is_empty() { "It can't be measured in this position." } else { "Here:" }
    for i, text in @measured key i { <span class.second={i == 1}>{text}</span> }
  </p>
}

view TrialGrid(report: Report) {
  <div
    class="trials"
    aria-hidden="true"
    data-tip="One mark for each trial, from gentle shakes to wild ones"
  >
    for i, trial in report.trials key i { <i class={trial.outcome.name}></i> }
  </div>
}
