// Says that the board shows a failing trial, and steps through the others.
import icons { Icon }
import ../state/review
import ../state/work
import ./icon_button { IconButton }

pub view ReviewBar(index: Size, trial: Size) {
  live failures = work.reports[index].failures()
  live place = @failures.count(number => number <= trial)

  <div class="review" role="group" aria-label="Failing positions">
    <div>
      <IconButton class="small" label="Previous failing position" on.click={review.turn(-1)}>
        <Icon name={icons.chevron_left}/>
      </IconButton>
      <strong role="status">"Failing position {@place} of {@failures.size}"</strong>
      <IconButton class="small" label="Next failing position" on.click={review.turn(1)}>
        <Icon name={icons.chevron_right}/>
      </IconButton>
    </div>
    <div>
      <button type="button" class="small" on.click={review.keep_position()}>
        "Keep this position"
      </button>
      <button type="button" class="small primary" on.click={review.close()}>
        "Back to my figure"
      </button>
    </div>
  </div>
}
