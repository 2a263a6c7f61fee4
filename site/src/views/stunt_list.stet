import icons { Icon }
import ../rules/stunts { Stunt }
import ../trophies

pub view StuntList() {
  <div class="stunts">
    <ul aria-label="Stunts to try">
      for stunt in Stunt.all {
        is_done = trophies.won.has(stunt)
        <li class.done={is_done}>
          <strong>
            if is_done {
              <Icon name={icons.circle_check}/>
            } else {
              <Icon name={icons.circle_dashed}/>
            }
            <span class="title">{stunt.title}</span>
            if is_done { <span class="sr-only">" (done)"</span> }
          </strong>
          <small>{stunt.hint}</small>
        </li>
      }
    </ul>
    <button class="ghost small" disabled={trophies.won.is_empty()} on.click={trophies.reset()}>
      "Reset stunts"
    </button>
  </div>
}
