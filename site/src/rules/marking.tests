// Writes a letter for each crossing, with "?" where it has no name and "|" at each handover.
fn picture(marking: Marking) -> Text {
  var text = ""
  for crossing in 0..marking.size {
    if marking.has_handover_at(crossing) { text.add("|") }
    text.add(marking.braider_at(crossing)?.initial() else "?")
  }

  text
}

fn three_stretches() -> Marking {
  var marking = Marking(8)
  marking.toggle_handover(5)
  marking.toggle_handover(2)
  marking.name(1, :amara)
  marking.name(2, :noor)
  marking.name(7, :zuri)
  marking
}

test "handovers can be marked in any order, and a name covers its whole stretch" {
  expect picture(Marking(3)) == "???"
  expect picture(three_stretches()) == "AA|NNN|ZZZ"
}

test "what follows a new handover needs a name before there's an answer" {
  var marking = three_stretches()
  marking.toggle_handover(4)
  expect picture(marking) == "AA|NN|?|ZZZ"
  expect marking.first_unnamed() == 4 and marking.answer() is none
  marking.name(4, :amara)
  expect marking.answer() == some([:amara, :amara, :noor, :noor, :amara, :zuri, :zuri, :zuri])
}

test "removing a handover keeps the earlier name, or the only one" {
  var marking = three_stretches()
  marking.toggle_handover(5)
  expect picture(marking) == "AA|NNNNNN"

  var half_named = Marking(4)
  half_named.toggle_handover(2)
  half_named.name(3, :zuri)
  half_named.toggle_handover(2)
  expect picture(half_named) == "ZZZZ"
}

test "nobody takes over at the first crossing" {
  var marking = three_stretches()
  marking.toggle_handover(0)
  expect marking == three_stretches()
}

test "a handover stops short of its neighbors and of the ends" {
  var marking = three_stretches()
  marking.move_handover(1, 99)
  expect picture(marking) == "AAAA|N|ZZZ"
  marking.move_handover(1, -99)
  marking.move_handover(2, 99)
  expect picture(marking) == "A|NNNNNN|Z"
}

type Place = Int where 0 <= it < 10

test "toggling changes just that handover, and never a name before it" (places: List<Place>) {
  var marking = Marking(10)
  for place in places {
    marking.name(place, Braider.all[place % 3])
    before = copy marking
    marking.toggle_handover(place)
    for crossing in 1..10 {
      has_changed = marking.has_handover_at(crossing) != before.has_handover_at(crossing)
      expect has_changed == (crossing == place)
    }

    for crossing in 0..place {
      if before.braider_at(crossing) is some(braider) {
        expect marking.braider_at(crossing) == braider
      }
    }
  }
}
