const fine = Setting { speed: :quick, thickness: :fine }
const thick = Setting { speed: :quick, thickness: :thick }

fn click(setting: Setting, ms: Int) -> Press { Press { setting, ms, is_second_click: false } }

test "the half second runs from the order, whatever has been pressed since" {
  var presses = Presses()
  expect presses.accept(click(fine, 0)) and presses.accept(click(thick, 100))
  expect not presses.accept(click(fine, 200)) and not presses.accept(click(fine, 500))
  expect presses.accept(click(fine, 501))
}

test "a slow double click orders once" {
  var presses = Presses()
  expect presses.accept(click(fine, 0))
  expect not presses.accept(Press { setting: fine, ms: 800, is_second_click: true })
}
