// What's done about a saved text that couldn't all be read.
import widgets/toasts
import ../rules/notebook { Notebook }

pub fn damage_warning(notebook: Notebook) -> Text? {
  damage = try notebook.damage
  match damage.lost {
    _ if notebook.games.is_empty() => "None of your saved games could be read."
    ..=0 => none
    1 => "One saved game couldn't be read, and was left out."
    else => "{damage.lost} saved games couldn't be read, and were left out."
  }
}

pub fn warn_of_damage(warning: Text?) {
  if warning is some(text) { toasts.show(text, kind: :warning, duration: 0s) }
}

// A save writes over the damaged text, which someone may yet want to mend.
pub fn set_damage_aside(edit notebook: Notebook) {
  damage = notebook.damage else return
  if Storage.set(:local, "notebook.unread", damage.text) { notebook.damage = none }
}
