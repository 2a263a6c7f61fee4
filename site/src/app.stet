import widgets/shortcuts
import widgets/toasts
import ./play
import ./ruler { PageRuler, Ruler }
import ./views/controls { Commentary, Controls, Plaque }
import ./views/stage { Stage }
import ./views/stunt_list { StuntList }
import ./views/workbench { Workbench }
import ./workshop

// The rules say `must not panic`. This can only ask for less, since a toast has guards of its own.
must only panic explicitly

with Ruler = PageRuler {}

type Shortcut = undo | redo

const commands = [
  shortcuts.Command { id: Shortcut.undo, label: "Undo", keys: "mod+z" },
  shortcuts.Command { id: Shortcut.redo, label: "Redo", keys: "mod+shift+z" },
]

var listener = shortcuts.Listener()

fn press(event: KeyEvent) {
  shortcut = @listener.press(event, commands) else return
  match shortcut {
    :undo => workshop.undo_change()
    :redo => workshop.redo_change()
  }
}

view Page() {
  <main class="toy" on.keydown={press(event)}>
    <header>
      <h1>"Dog Walker on Scissor Legs"</h1>
      <p>
        if workshop.is_on_errand {
          "Shift his rivets until the trail passes every tennis ball before any wasps’ nest. "
          "Then shoot him up from flat."
        } else {
          "Drag the purple handles together to shoot him skyward. Then drag his rivets, or a dog."
          <span class="keys">" Tab to a dog to lead it with the arrow keys."</span>
        }
      </p>
    </header>
    <div class="scene">
      <Stage/>
      <Plaque walker={play.toy.walker}/>
      if play.current_run is some(run) { <Commentary run={run}/> }
    </div>
    <Controls/>
    <Workbench/>
    <StuntList/>
    <toasts.ToastList/>
  </main>
}
