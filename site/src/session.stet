// Keeps the game on the table in step with the page's address, and with what's saved.
import router
import storage
import widgets/toasts
import ./play
import ./rules/challenge { ChallengeId, Level, Number, first_challenge, last_number, other_number }
import ./rules/game { Game }
import ./rules/lens { Lens }
import ./rules/notebook { Notebook, Page }
import ./rules/salvage { read_notebook }

live saved =
  storage.slot("notebook", Notebook {}, from_text: read_saved, on.outside_change: catch_up())

pub live notebook = @saved.value
live page = Page(play.game, play.lens)

// The page as it was last opened or saved, so that only this tab's own moves are written.
var in_step: Page? = none

live addressed = challenge_in_address()

// The challenge that a damaged link led to, until another one opens.
var stand_in: ChallengeId? = none

fn read_saved(text: Str) -> Notebook? { read_notebook(text) }

fn challenge_in_address() -> ChallengeId? {
  number = try Number.of(try (try router.query("challenge")).to_int())
  level = try Level.from_name(try router.query("class"))
  ChallengeId { number, level }
}

fn address_of(id: ChallengeId) -> Href { "?challenge={id.number}&class={id.level.name}" }

// An address with no challenge in it leads to the one that was played last.
task follow_address {
  restart on @addressed

  if @addressed is some(id) {
    if @stand_in != id { @stand_in = none }
    open(id)
  } else {
    last = @notebook.pages.last()?.id else first_challenge
    if ["challenge", "class"].any(name => router.query(name) is not none) { @stand_in = last }
    router.replace(address_of(last))
  }
}

// A toast that has a button goes when its task is stopped.
task warn_of_link {
  restart on @stand_in

  id = @stand_in else return
  warning = "That link names no challenge. This is {id.label()} instead."
  _ = await toasts.show_with_button(warning, "Play this one", kind: :warning, duration: 0s)
}

task check_saved_text { warn_of_damage() }

task save {
  restart on @page

  // A tab that was frozen may have missed another's saves, and mustn't undo its orders or verdict.
  @saved.read_again()
  latest = @page
  if @in_step is none or @in_step == latest { return }
  @in_step = latest
  set_damage_aside()
  @saved.change(it => it.write(latest))
}

fn warn_of_damage() {
  damage = @notebook.damage else return
  warning = match damage.lost {
    _ if @notebook.pages.is_empty() => "None of your saved games could be read."
    ..=0 => return
    1 => "One saved game couldn't be read, and was left out."
    else => "{damage.lost} saved games couldn't be read, and were left out."
  }

  toasts.show(warning, kind: :warning, duration: 0s)
}

// A save writes over the damaged text, which someone may yet want to mend.
fn set_damage_aside() {
  damage = @notebook.damage else return
  if Storage.set(:local, "notebook.unread", damage.text) { @saved.change(it => it.damage = none) }
}

fn open(id: ChallengeId) {
  (game, lens) = @notebook.page_for(id)?.replay() else fresh_start(id)
  play.begin(game, lens)
  @in_step = @page
}

fn fresh_start(id: ChallengeId) -> (Game, Lens) {
  game = Game(id)
  (game, Lens(game.braids()))
}

// Takes up the moves that another tab has made in this same challenge.
fn catch_up() {
  warn_of_damage()
  id = play.game.id()
  if @notebook.page_for(id) is some(theirs) and @in_step != theirs { open(id) }
}

pub fn new_challenge(level: Level) {
  // There's one roll, with a side for each of the other numbers.
  claim Random.below.calls.size == 1
  claim before Random.below(sides) { sides == last_number - 1 }

  number = other_number(play.game.id().number, Random.below(last_number - 1))
  router.push(address_of(ChallengeId { number, level }))
}
