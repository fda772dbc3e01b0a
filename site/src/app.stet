import widgets/shortcuts
import ./commands { commands, run }
import ./views/bench { Bench }
import ./views/samples { Samples }

view Page() {
  var listener = shortcuts.Listener()

  <div
    class="school"
    on.keydown={if @listener.press(event, commands) is some(chosen) { run(chosen) }}
  >
    <header class="masthead"><h1>"Whose Hands Braided This"</h1></header>
    <main>
      <Bench/>
      <Samples/>
    </main>
  </div>
}
