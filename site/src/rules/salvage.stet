// Reads the notebook's saved text, and gets what it can from one that's damaged.
import json { Json, RawJson }
import ./notebook { Damage, Notebook }
import ./saved_game { SavedGame }

// A notebook whose games haven't been read yet.
data Unread is Json { pages: List<RawJson> }

// Keeps the games that can be read, in their order.
pub fn read_notebook(text: Str) -> Notebook {
  // A notebook whose one field had been misspelled would pass for an empty one.
  if text.contains(`"pages"`) and json.try_decode<Notebook>(text) is some(whole) { return whole }

  (parts, total) = match json.try_decode<Unread>(text) {
    some(unread) => (unread.pages.map(game => game.json()), unread.pages.size)
    none => (objects_in(text), games_in(text))
  }

  games = parts.filter_map(part => json.try_decode<SavedGame>(part))
  Notebook { damage: Damage { text, lost: total - games.size }, games }
}

// The text from each brace to its partner. A game has no brace in a string, so a whole one is found
// however broken the JSON round it is.
fn objects_in(text: Str) -> List<Text> {
  var starts = List<Int>(), objects = List<Text>()
  for at, byte in text.bytes {
    if byte == '{' { starts.push(at) }
    if byte == '}' and starts.pop() is some(start) { objects.push(text[start..at + 1]) }
  }

  objects
}

// Each of these names comes once in a game, so this goes by the one that damage has spared most.
fn games_in(text: Str) -> Size {
  var most: Size = 0
  for name in [`"orders"`, `"markings"`, `"lens"`] {
    most = max(most, text.split_text(name).list().size - 1)
  }

  most
}
