// Keeps the game on the table in step with the page's address, and with what's saved.
import browser
import router
import storage
import widgets/dialog
import widgets/toasts
import ./play
import ./rules/carry { game_part, read_game_part }
import ./rules/challenge { ChallengeId, Level, Number, first_challenge, last_number, other_number }
import ./rules/game { Game }
import ./rules/lens { Lens }
import ./rules/merging { merge_saves }
import ./rules/notebook { Notebook }
import ./rules/replacing { Choice, Loss, save_carried }
import ./rules/salvage { read_notebook }
import ./rules/saved_game { SavedGame }

const notebook_key = "notebook"

live saved = storage.slot(notebook_key, Notebook {}, from_text: read_saved)
live other_tabs = storage.watch(notebook_key, on.outside_change: catch_up())

// What the browser held when this tab last read or wrote it.
var stored = @saved.value

// That, with any games that this tab couldn't save.
pub var notebook = @stored

live on_table = SavedGame(play.game, play.lens)

// That game as it was last opened or saved, so that only this tab's own moves are written.
var in_step: SavedGame? = none

live addressed = challenge_in_address()

// The challenge that a damaged link led to, until another one opens.
var stand_in: ChallengeId? = none

fn read_saved(text: Str) -> Notebook? { read_notebook(text) }

fn challenge_in_address() -> ChallengeId? {
  number = try Number.of(try (try router.query("challenge")).to_int())
  level = try Level.from_name(try router.query("class"))
  ChallengeId { number, level }
}

fn address_of(id: ChallengeId) -> Href { "?challenge={id.number}&class={id.level.name}" }

// The game part's name is one letter, so that it's still known for one wherever it's cut short.
pub fn link_to_game() -> Text {
  "{window.origin}{window.location.pathname}{address_of(@on_table.id)}&g={game_part(@on_table)}"
}

// An address with no challenge in it leads to the one that was played last.
task follow_address {
  restart on @addressed

  if @addressed is some(id) {
    if @stand_in != id { @stand_in = none }
    open(id)
  } else {
    last = @notebook.games.last()?.id else first_challenge
    if ["challenge", "class", "g"].any(name => router.query(name) is not none) { @stand_in = last }
    router.replace(address_of(last))
  }
}

// A toast that has a button goes when its task is stopped.
task warn_of_link {
  restart on @stand_in

  id = @stand_in else return
  warning = "That link names no challenge. This is {id.label()} instead."
  _ = await toasts.show_with_button(warning, "Play this one", kind: :warning, duration: 0s)
}

task check_saved_text { warn_of_damage() }

// By now the challenge is open, as from the plain link, and any damage has been told of, which a
// save would set aside.
task follow_game_part {
  restart on @addressed

  id = @addressed else return
  part = router.query("g") else return

  // Otherwise a reload would bring the game over again, and "Copy link" would give it to a friend.
  router.replace(address_of(id))
  carried = read_game_part(id, part)
    else return await warn_until_stopped("That link's game couldn't be read.")

  var loss = take_in(carried, :keep_progress)
  if loss == :progress and await agrees_to_replace(carried) {
    loss = take_in(carried, :lose_progress)
  }

  warning = match loss {
    :nothing | :progress => return
    :samples => "You've ordered samples here that the link doesn't have, so its game wasn't opened."
    :verdict => "You've already finished this hairstyle here, so that link's game wasn't opened."
  }

  await warn_until_stopped(warning)
}

fn warn_until_stopped(warning: Str) {
  _ = await toasts.show_with_button(warning, "OK", kind: :warning, duration: 0s)
}

fn agrees_to_replace(carried: SavedGame) -> Bool {
  await dialog.confirm(
    "Replace your game here with the link's?",
    detail: "This browser has another game of {carried.id.label()}. Replacing it loses any marks and measurements that the link doesn't have.",
    accept: "Use the link's game",
    decline: "Keep the one here",
    is_destructive: true,
  )
}

// This goes by what's saved now, since another tab may have played on during the question.
fn take_in(carried: SavedGame, choice: Choice) -> Loss {
  catch_up()
  loss = save_carried(edit @notebook, carried, choice)
  if loss == :nothing {
    store()
    open(carried.id)
  }

  loss
}

task save {
  restart on @on_table

  // A tab that was frozen may have missed another's saves, and mustn't undo its orders or verdict.
  catch_up()
  if @in_step is none or @in_step == @on_table { return }
  @in_step = @on_table
  @notebook.write(@on_table)
  store()
}

// This writes over whatever is there, so the tab has to catch up first.
fn store() {
  set_damage_aside()
  @saved.set(@notebook)
  if not @saved.has_failed { @stored = @notebook }
}

fn read_stored() -> Notebook {
  // From a failed save until the next good one, the slot keeps its own value and reads no other.
  if @saved.has_failed {
    return Storage.get(:local, notebook_key).map(text => read_notebook(text)) else Notebook {}
  }

  @saved.read_again()
  @saved.value
}

fn warn_of_damage() {
  damage = @notebook.damage else return
  warning = match damage.lost {
    _ if @notebook.games.is_empty() => "None of your saved games could be read."
    ..=0 => return
    1 => "One saved game couldn't be read, and was left out."
    else => "{damage.lost} saved games couldn't be read, and were left out."
  }

  toasts.show(warning, kind: :warning, duration: 0s)
}

// A save writes over the damaged text, which someone may yet want to mend.
fn set_damage_aside() {
  damage = @notebook.damage else return
  if Storage.set(:local, "notebook.unread", damage.text) { @notebook.damage = none }
}

fn open(id: ChallengeId) {
  (game, lens) = @notebook.game_for(id)?.replay() else fresh_start(id)
  play.begin(game, lens)
  @in_step = @on_table
}

fn fresh_start(id: ChallengeId) -> (Game, Lens) {
  game = Game(id)
  (game, Lens(game.braids()))
}

// Takes up what other tabs have saved, and their moves in this same challenge.
fn catch_up() {
  latest = read_stored()
  if latest == @stored { return }
  merge_saves(edit @notebook, @stored, latest)
  @stored = latest
  warn_of_damage()
  id = play.game.id()
  if @notebook.game_for(id) is some(theirs) and @in_step != theirs { open(id) }
}

pub fn new_challenge(level: Level) {
  // There's one roll, with a side for each of the other numbers.
  claim Random.below.calls.size == 1
  claim before Random.below(sides) { sides == last_number - 1 }

  number = other_number(play.game.id().number, Random.below(last_number - 1))
  router.push(address_of(ChallengeId { number, level }))
}
