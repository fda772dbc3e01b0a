// The title, and the choice of challenge.
import browser
import icons { Icon }
import widgets/dialog
import widgets/menus
import widgets/toasts
import ../copier { Copier }
import ../play
import ../rules/challenge { Level }
import ../session/address { link_to_game }
import ../session/new_challenge { new_challenge }
import ./help { Help }

pub view Masthead() {
  var shows_help = false

  // The link to the game, while it's shown because the browser wouldn't copy it.
  var uncopied: Text? = none

  fn copy_game() {
    link = link_to_game()
    if await Copier.write(link) == :copied {
      toasts.show("Link copied. Open it on your other device to carry on.", kind: :success)
    } else {
      @uncopied = link
    }
  }

  <header>
    <h1>"Whose Hands Braided This"</h1>
    <p class="challenge">{play.game.id().label()}</p>
    <div class="extras">
      <button class="ghost small" on.click={@shows_help = true}>
        <Icon name={icons.book_open}/>"How to play"
      </button>
      <button class="ghost small" on.click={await copy_link()}>
        <Icon name={icons.link}/>"Copy link"
      </button>
      if not play.game.is_over() {
        <button class="ghost small" on.click={await copy_game()}>
          <Icon name={icons.smartphone}/>"Copy my game"
        </button>
      }
    </div>
    <menus.Menu class="small">
      view label() { "New challenge" <Icon name={icons.chevron_down}/> }
      for level in Level.all {
        <menus.MenuItem aria-label={level.label} on.click={new_challenge(level)}>
          <span class="level">
            {level.label}<small>"{blurb(level)} habits, {level.sample_budget} samples"</small>
          </span>
        </menus.MenuItem>
      }
    </menus.Menu>
  </header>
  if @shows_help { <Help on.close={@shows_help = false}/> }
  if @uncopied is some(link) { <CopyByHand link={link} on.close={@uncopied = none}/> }
}

view CopyByHand(link: Str, on.close) {
  <dialog.Dialog class="by-hand" aria-label="Copy the link by hand" on.close={on.close()}>
    <h2>"Copy the link by hand"</h2>
    <p>
      "This browser wouldn't copy it. Copy all of it, and open it on your other device to carry on."
    </p>
    <textarea
      aria-label="Link to my game"
      readonly
      autofocus
      value={link}
      on.mount={element.select()}
    ></textarea>
    <footer><button class="primary" on.click={on.close()}>"Done"</button></footer>
  </dialog.Dialog>
}

table blurb(level: Level) -> Str {
  :beginners => "Plain"
  :seniors   => "Subtle"
  :finalists => "Well hidden"
}

fn copy_link() {
  if await Copier.write(window.location.href) == :copied {
    toasts.show("Link copied. A friend who opens it gets the same hairstyle.", kind: :success)
  } else {
    toasts.show("This browser wouldn't copy it. Share the page's address instead.", kind: :warning)
  }
}
