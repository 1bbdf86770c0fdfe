// What she can do about a conflict, in both the verdict and "Why not".
import icons { Icon }
import ../job
import ../prose { Prose }
import ../rules/diagnosis { Diagnosis }
import ../wording

// Each offer is a button, which says everything that it changes. A larger room is only ever advice,
// since she hasn't got it.
pub view WaysOut(diagnosis: Diagnosis, on.open_kit) {
  stuck = diagnosis.stuck

  if diagnosis.is_hopeless {
    <button class="primary open-kit" on.click={on.open_kit()}>"Open My kit"</button>
  } else {
    <ul>
      for way in diagnosis.offers key wording.offer(stuck, way, :metric) {
        <li>
          <button class="offer" on.click={job.take_offer(way)}>
            <Icon name={icons.corner_down_right}/>
            <span><Prose text={wording.offer(stuck, way, job.shown_in)}/></span>
          </button>
        </li>
      }
    </ul>
    if diagnosis.advice is some(advised) {
      <p class="advice"><Prose text={wording.advice(stuck, advised, job.shown_in)}/></p>
    }
  }
}
