// The button that opens the list of errands.
import icons { Icon }
import widgets/dialog
import ../play
import ../pointers
import ../rules/errands { Errand, errands }
import ../workshop
import ./best { Best }

pub view ErrandList() {
  var is_open = false

  fn pick(take errand: Errand) {
    @is_open = false
    go_to(errand)
  }

  <button aria-haspopup="dialog" on.click={@is_open = true}>
    <Icon name={icons.list_checks}/>"Errands"
  </button>
  if @is_open {
    <dialog.Dialog class="errands" aria-label="Pick an errand" on.close={@is_open = false}>
      <header>
        <h2>"Pick an errand"</h2>
        <button class="ghost icon" aria-label="Close" on.click={@is_open = false}>
          <Icon name={icons.x}/>
        </button>
      </header>
      <p>
        "Fetch every tennis ball in one run. For a star, have no more rivets off center than par."
      </p>
      <ol>
        for errand in errands {
          <li><Tile errand={errand} on.pick={pick(errand)}/></li>
        }
      </ol>
    </dialog.Dialog>
  }
}

view Tile(errand: Errand, on.pick) {
  <button
    class="plain tile"
    aria-label="Errand {errand.number}"
    aria-describedby="facts-{errand.number}"
    aria-current={workshop.errand?.number == errand.number}
    on.click={on.pick()}
  >
    <strong>{errand.number}</strong>
    <span id="facts-{errand.number}" class="facts">
      <small>"{errand.cells()} cells, par {errand.par()}"</small>
      <Best errand={errand}/>
    </span>
  </button>
}

// With no errand, it's back to the tinkerer's own design. A finger may still be on the old one.
pub fn go_to(errand: Errand?) {
  pointers.let_go()
  play.switch_to(errand)
}
