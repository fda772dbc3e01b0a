// The keyboard's shortcuts.
import widgets/shortcuts { Command }
import ./play
import ./rules/braid { Braider }

pub type Action =
  | step(Int)
  | change_braid(Int)
  | toggle_handover
  | nudge_pin(Int)
  | name(Braider)
  | toggle_sure
  | undo
  | redo

pub const commands: List<Command<Action>> = [
  Command { id: :step(-1), label: "Slide toward the root", keys: "left" },
  Command { id: :step(1), label: "Slide toward the tip", keys: "right" },
  Command { id: :step(-999), label: "Slide to the root", keys: "home" },
  Command { id: :step(999), label: "Slide to the tip", keys: "end" },
  Command { id: :change_braid(-1), label: "Braid above", keys: "up" },
  Command { id: :change_braid(1), label: "Braid below", keys: "down" },
  Command { id: :toggle_handover, label: "Mark or remove a handover", keys: "m" },
  Command { id: :nudge_pin(-1), label: "Start this stretch earlier", keys: "shift+left" },
  Command { id: :nudge_pin(1), label: "Start this stretch later", keys: "shift+right" },
  Command { id: :name(:amara), label: "Amara did this stretch", keys: "a" },
  Command { id: :name(:noor), label: "Noor did this stretch", keys: "n" },
  Command { id: :name(:zuri), label: "Zuri did this stretch", keys: "z" },
  Command { id: :toggle_sure, label: "I'm sure of this stretch, or no longer", keys: "s" },
  Command { id: :undo, label: "Undo a mark", keys: "mod+z" },
  Command { id: :redo, label: "Redo a mark", keys: "mod+shift+z" },
]

pub fn run(chosen: Action) {
  match chosen {
    :step(by) => play.step_lens(by)
    :change_braid(by) => play.change_braid(by)
    :toggle_handover => play.toggle_handover()
    :name(braider) => play.name(braider)
    :toggle_sure => play.toggle_sure()
    :nudge_pin(by) => play.nudge_pin(by)
    :undo => play.undo()
    :redo => play.redo()
  }
}
