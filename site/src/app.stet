import ./play
import ./views/controls { Controls, Plaque }
import ./views/stage { Stage }
import ./views/workbench { Workbench }

view Page() {
  <main class="toy">
    <header>
      <h1>"Dog Walker on Scissor Legs"</h1>
      <p>"Drag the purple handles together to shoot him skyward."</p>
    </header>
    <div class="theater">
      <div class="scene">
        <Stage/>
        <Plaque walker={play.toy.walker}/>
      </div>
      <Controls/>
    </div>
    <Workbench/>
  </main>
}
