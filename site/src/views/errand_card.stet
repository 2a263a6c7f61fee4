// What the workbench says of an errand. It takes the place of the slider that loosens the rivets.
import icons { Icon }
import ../outings { go_to }
import ../rules/errands { Errand, count_off_center }
import ../workshop
import ./best { Best }

pub view ErrandCard(errand: Errand) {
  live legs = workshop.design.legs

  <div class="errand">
    <div class="row">
      <h2>"Errand {errand.number}"</h2>
      <span id="par">"Par {errand.par()}"</span>
      <span class="end"><Best errand={errand}/></span>
    </div>
    <div class="row">
      <small id="off-center">"Snug, {count_off_center(@legs)} off center"</small>
      <button class="small end" disabled={@legs == errand.answer} on.click={workshop.take_hint()}>
        <Icon name={icons.lightbulb}/>"Hint"
      </button>
      <button class="small" on.click={go_to(none)}>"Leave errand"</button>
    </div>
  </div>
}
