import ./play
import ./views/stage { Stage }

view Page() {
  <main class="toy">
    <div class="theater">
      <header><h1>"Dog Walker on Scissor Legs"</h1></header>
      <div class="scene"><Stage/></div>
      <label>
        "Squeeze the handles"
        <input
          type="range"
          min="0"
          max="100"
          value={play.handles}
          on.input={play.set_handles(value)}
        />
      </label>
    </div>
  </main>
}
