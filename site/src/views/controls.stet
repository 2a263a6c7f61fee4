// The plaque under the stage, and the bar of controls under that.
import icons { Icon }
import ../play
import ../rules/opening { Percent }
import ../rules/run { Run }
import ../rules/walker { Walker }
import ../workshop
import ./errand_list { ErrandList }
import ./slider { Slider }

pub view Controls() {
  <div class="controls">
    <div class="squeezer">
      <button on.click={play.set_handles(0)}>
        <Icon name={icons.arrow_down_to_line}/>"Fold flat"
      </button>
      <Slider
        class="slider"
        aria-label="Squeeze the handles"
        min="0"
        max="100"
        position={play.handles}
        on.slide={if Percent.of(value) is some(it) { play.set_handles(it) }}
      />
      <button class="primary" on.click={play.set_handles(100)}>
        <Icon name={icons.arrow_up}/>"Shoot up"
      </button>
    </div>
    <div class="extras">
      <button class="ghost" disabled={workshop.is_on_errand} on.click={play.take_bow()}>
        "Bow"
      </button>
      <button class="ghost" disabled={play.put_on_show.running} on.click={play.put_on_show()}>
        <Icon name={icons.drama}/>"Put on a show"
      </button>
      <label>
        <input
          type="checkbox"
          role="switch"
          checked={not play.are_dogs_staying}
          on.change={play.tell_dogs_to_stay(not checked)}
        />
        "Dogs tug"
      </label>
      <label>
        <input
          type="checkbox"
          role="switch"
          checked={play.trail is not none}
          disabled={workshop.is_on_errand}
          on.change={play.show_reach(checked)}
        />
        "Show his reach"
      </label>
      <ErrandList/>
    </div>
  </div>
}

pub view Plaque(walker: Walker) {
  live opening = walker.legs.opening

  <div class="plaque">
    <p id="height"><strong>"{(walker.height() / 10.0).to_fixed(0)} cm"</strong>" tall"</p>
    <p id="travel">"from a {(walker.squeezed_by() / 10.0).to_fixed(1)} cm squeeze"</p>
    <p id="limit" class.stopped={@opening.is_stopped}>
      if @opening.is_stopped {
        "Cell {@opening.tightest + 1} is at its limit"
      } else {
        "Cell {@opening.tightest + 1} is the tightest"
      }
    </p>
  </div>
}

// The line under the plaque that says how a run is going.
pub view Commentary(run: Run) {
  <p id="run" class={run.outcome().name} role="status">
    match run.outcome() {
      :under_way => "{run.count_fetched()} of {run.course.fetches.size.with_noun("ball", "balls")} fetched"
      :won => "Won! Fold him flat to go again."
      :stung => "Stung by wasps! Fold him flat to try again."
      :rivet_moved => "A rivet was moved. Fold him flat to try again."
    }
  </p>
}
