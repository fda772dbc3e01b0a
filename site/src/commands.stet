// The keyboard's shortcuts.
import widgets/shortcuts { Command }
import ./play

pub type Action = step(Int) | change_braid(Int)

pub const commands: List<Command<Action>> = [
  Command { id: :step(-1), label: "Slide toward the root", keys: "left" },
  Command { id: :step(1), label: "Slide toward the tip", keys: "right" },
  Command { id: :step(-999), label: "Slide to the root", keys: "home" },
  Command { id: :step(999), label: "Slide to the tip", keys: "end" },
  Command { id: :change_braid(-1), label: "Braid above", keys: "up" },
  Command { id: :change_braid(1), label: "Braid below", keys: "down" },
]

pub fn run(chosen: Action) {
  match chosen {
    :step(by) => play.step_lens(by)
    :change_braid(by) => play.change_braid(by)
  }
}
