import ./braid { Crossing, Setting }

fn new_lens() -> Lens {
  setting = Setting { speed: :slow, thickness: :fine }
  crossing = Crossing { tension: 0, spacing: 0, drift: 0 }
  Lens([16, 8, 12].map(size => Braid { setting, crossings: List.filled(size, crossing) }))
}

// Writes "o" for the lens, "#" for a crossing that's measured and "." for one that isn't.
fn picture(lens: Lens) -> Text {
  flags = lens.measured[lens.braid]
  List
    .filled_by(flags.size, at => if at == lens.crossing {
      "o"
    } else if flags[at] {
      "#"
    } else {
      "."
    })
    .join("")
}

test "sliding measures all that's passed, and placing only what's underneath" {
  var slid = new_lens(), placed = new_lens()
  expect picture(slid) == "##o##..........."
  slid.slide_to(11)
  expect picture(slid) == "###########o##.."
  placed.place(0, 11)
  expect picture(placed) == "#####....##o##.."
}

test "the lens stops at each end" {
  var lens = new_lens()
  lens.place(1, 99)
  expect picture(lens) == ".....##o"
  lens.slide_to(-99)
  expect picture(lens) == "o#######"
}

test "the lens keeps its place along the hair when it changes braid" {
  var lens = new_lens()
  lens.place(0, 15)
  lens.change_braid(-1)
  expect (lens.braid, lens.crossing) == (0, 15)
  lens.change_braid(1)
  expect (lens.braid, lens.crossing) == (1, 7)
}
