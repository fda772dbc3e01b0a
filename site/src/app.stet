import widgets/shortcuts
import widgets/toasts
import ./commands { commands, run }
import ./play
import ./views/banner { Banner }
import ./views/bench { Bench }
import ./views/masthead { Masthead }
import ./views/samples { Samples }
import ./views/verdict { Scores }

view Page() {
  var listener = shortcuts.Listener()

  <div
    class="school"
    on.keydown={if @listener.press(event, commands) is some(chosen) { run(chosen) }}
  >
    <Masthead/>
    <main>
      <div class="column"><Banner/><Bench/></div>
      <div class="column">
        if play.game.verdict is some(verdict) { <Scores verdict={verdict}/> }
        <Samples key={play.game.id()}/>
      </div>
    </main>
    <toasts.ToastList/>
  </div>
}
