// The title, and the choice of challenge.
import browser
import icons { Icon }
import widgets/menus
import widgets/toasts
import ../play
import ../rules/challenge { Level }
import ../session
import ./help { Help }

pub view Masthead() {
  var shows_help = false

  <header>
    <h1>"Whose Hands Braided This"</h1>
    <p class="challenge">{play.game.id().label()}</p>
    <button class="ghost small" on.click={@shows_help = true}>
      <Icon name={icons.book_open}/>"How to play"
    </button>
    <button class="ghost small" on.click={await copy_link()}>
      <Icon name={icons.link}/>"Copy link"
    </button>
    <menus.Menu class="small">
      view label() { "New challenge" <Icon name={icons.chevron_down}/> }
      for level in Level.all {
        <menus.MenuItem aria-label={level.label} on.click={session.new_challenge(level)}>
          <span class="level">
            {level.label}<small>"{blurb(level)} habits, {level.sample_budget} samples"</small>
          </span>
        </menus.MenuItem>
      }
    </menus.Menu>
  </header>
  if @shows_help { <Help on.close={@shows_help = false}/> }
}

table blurb(level: Level) -> Str {
  :beginners => "Plain"
  :seniors   => "Subtle"
  :finalists => "Well hidden"
}

fn copy_link() {
  if await Clipboard.write(window.location.href) {
    toasts.show("Link copied. A friend who opens it gets the same hairstyle.", kind: :success)
  } else {
    toasts.show("This browser wouldn't copy it. Share the page's address instead.", kind: :warning)
  }
}
