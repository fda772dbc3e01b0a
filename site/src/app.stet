import widgets/dialog
import widgets/shortcuts
import widgets/toasts
import ./commands { commands, run }
import ./copier { BrowserCopier, Copier }
import ./play
import ./rules/game { Game }
import ./rules/merging { merge_saves }
import ./rules/notebook { Notebook }
import ./rules/replacing { save_carried }
import ./rules/saved_game { SavedGame }
import ./rules/secret { Secret }
import ./session/address
import ./session/link
import ./session/saving
import ./session/store
import ./views/banner { Banner }
import ./views/bench { Bench }
import ./views/masthead { Masthead }
import ./views/samples { Samples }
import ./views/verdict { Scores }

// Nothing on the page reads who made a crossing, or anyone's habits, but to make a sample or a
// verdict. It can't get those on the side either, from a copy of the game or a made-up save.
claim never uses Secret.open except [Game.order, Game.hand_in]
claim never uses Game.order except [play.order, SavedGame.replay]
claim never uses Game.hand_in except [play.hand_in, SavedGame.replay]
claim never uses SavedGame.replay except [saving.open]

// Only the views that have the buttons make those two moves, and only opening what's saved can
// replace the game on the table.
claim never uses play.order except [samples.Student]
claim never uses play.hand_in except [banner.Banner]
claim never uses play.begin except [saving.open]

// A game is opened only from the address, or because another tab has played on in it.
claim never uses saving.open except [address.follow_address, link.save_and_open, saving.catch_up]
claim never uses link.bring_over except [address.follow_address]

// A game from a link is saved only by the rule that keeps verdicts and samples, and that loses
// marks or measurements only when the player has agreed to it. `merge_saves` only puts back games
// that this tab couldn't save.
claim never uses Notebook.write except [store.save, save_carried, merge_saves]
claim never uses store.save except [saving.save_each_move]
claim never uses save_carried except [store.save_from_link]
claim never uses store.save_from_link except [link.save_and_open]

claim before store.save_from_link(_, choice) {
  choice == :keep_progress or dialog.confirm returned true
}

// A tab never saves without first reading what the others have saved.
claim before store.write_stored() { saving.catch_up called }

// Everything that's copied goes through the port, so a test can have any of it refused.
claim never uses Clipboard.write except [BrowserCopier.write]

with Copier = BrowserCopier {}

view Page() {
  var listener = shortcuts.Listener()

  <div
    class="school"
    on.keydown={if @listener.press(event, commands) is some(chosen) { run(chosen) }}
  >
    <Masthead/>
    <main>
      <div class="column"><Banner/><Bench/></div>
      <div class="column">
        if play.game.verdict is some(verdict) { <Scores verdict={verdict}/> }
        <Samples key={play.game.id()}/>
      </div>
    </main>
    <dialog.ConfirmDialog/>
    <toasts.ToastList/>
  </div>
}
