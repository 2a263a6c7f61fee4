// The button that opens the list of errands.
import icons { Icon }
import widgets/dialog
import ../outings { go_to }
import ../rules/errands { Errand, errands }
import ../workshop
import ./best { Best }

pub view ErrandList() {
  var is_open = false

  fn choose(take errand: Errand) {
    @is_open = false
    go_to(errand)
  }

  <button aria-haspopup="dialog" on.click={@is_open = true}>
    <Icon name={icons.list_checks}/>"Errands"
  </button>
  if @is_open {
    <dialog.Dialog class="errands" aria-label="Pick an errand" on.close={@is_open = false}>
      <header>
        <h2>"Pick an errand"</h2>
        <button class="ghost icon" aria-label="Close" on.click={@is_open = false}>
          <Icon name={icons.x}/>
        </button>
      </header>
      <p>
        "Fetch every tennis ball in one run. For a star, have no more rivets off center than par."
      </p>
      <ol>
        for errand in errands {
          <li><Tile errand={errand} on.choose={choose(errand)}/></li>
        }
      </ol>
    </dialog.Dialog>
  }
}

view Tile(errand: Errand, on.choose) {
  <button
    class="plain tile"
    aria-label="Errand {errand.number}"
    aria-describedby="facts-{errand.number}"
    aria-current={workshop.errand?.number == errand.number}
    on.click={on.choose()}
  >
    <strong>{errand.number}</strong>
    <span id="facts-{errand.number}" class="facts">
      <small>"{errand.cells()} cells, par {errand.par()}"</small>
      <Best errand={errand}/>
    </span>
  </button>
}
