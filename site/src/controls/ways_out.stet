import icons { Icon }
import ../job
import ../prose { Prose }
import ../rules/plan { Plan }
import ../wording

// A button for each way out, which says everything that it changes from `stuck`. A larger
// room is only ever advice, since she hasn't got it.
pub view Offers(stuck: Plan, ways: [Plan], advice: Plan?, on.accept: Plan) {
  <ul>
    for way in ways key wording.offer(stuck, way, :metric) {
      <li>
        <button class="offer" on.click={on.accept(way)}>
          <Icon name={icons.corner_down_right}/>
          <span><Prose text={wording.offer(stuck, way, job.shown_in)}/></span>
        </button>
      </li>
    }
  </ul>
  if advice is some(advised) {
    <p class="advice"><Prose text={wording.advice(stuck, advised, job.shown_in)}/></p>
  }
}

// This takes the place of offers and advice when her kit suits no room.
pub view OpenKit(on.press) {
  <button class="primary open-kit" on.click={on.press()}>"Open My kit"</button>
}
