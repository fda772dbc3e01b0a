// Keeps this tab's notebook in the browser's storage, which other tabs write to as well.
import storage
import ../rules/merging { merge_saves }
import ../rules/notebook { Notebook }
import ../rules/replacing { Choice, Loss, save_carried }
import ../rules/salvage { read_notebook }
import ../rules/saved_game { SavedGame }
import ./damage { damage_warning, set_damage_aside, warn_of_damage }

pub const notebook_key = "notebook"

// The slot's own reader would give up on every game if one were damaged.
live slot = storage.slot(notebook_key, Notebook {}, from_text: text => read_notebook(text))

// What the browser held when this tab last read or wrote it.
var last_stored = @slot.value

// That, with any games that this tab couldn't save.
pub var notebook = @last_stored

// This is worked out before any task runs, so no save can have set the damage aside yet.
var opening_warning = damage_warning(@notebook)

task warn_on_opening { warn_of_damage(@opening_warning) }

// Merges in what other tabs have saved, and returns whether there was anything.
pub fn read_news() -> Bool {
  latest = read_stored()
  if latest == @last_stored { return false }
  merge_saves(edit @notebook, @last_stored, latest)
  @last_stored = latest
  warn_of_damage(damage_warning(@notebook))
  true
}

pub fn save(game: SavedGame) {
  @notebook.write(game)
  write_stored()
}

// Returns the loss that stopped it, or `nothing`.
pub fn save_from_link(carried: SavedGame, choice: Choice) -> Loss {
  loss = save_carried(edit @notebook, carried, choice)
  if loss == :nothing { write_stored() }
  loss
}

fn read_stored() -> Notebook {
  // From a failed save until the next good one, the slot keeps its own value and reads no other.
  if @slot.has_failed {
    return Storage.get(:local, notebook_key).map(text => read_notebook(text)) else Notebook {}
  }

  @slot.read_again()
  @slot.value
}

// This writes over whatever is there, so app.stet claims that the tab has caught up first.
fn write_stored() {
  set_damage_aside(edit @notebook)
  @slot.set(@notebook)
  if not @slot.has_failed { @last_stored = @notebook }
}
