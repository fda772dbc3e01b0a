// Writes a letter for each crossing, with "?" where it has no name and "|" at each handover. A sure
// stretch ends in "!".
fn picture(marking: Marking) -> Text {
  var text = ""
  for crossing in 0..marking.size {
    if marking.has_handover_at(crossing) { text.add("|") }
    text.add(marking.braider_at(crossing)?.initial() else "?")
    is_last = crossing + 1 == marking.end_of(marking.stretch_at(crossing))
    if is_last and marking.is_sure_at(crossing) { text.add("!") }
  }

  text
}

fn three_stretches() -> Marking {
  var marking = Marking(8)
  marking.toggle_handover(5)
  marking.toggle_handover(2)
  marking.name(1, :amara)
  marking.name(2, :noor)
  marking.name(7, :zuri)
  marking
}

test "handovers can be marked in any order, and a name covers its whole stretch" {
  expect picture(Marking(3)) == "???"
  expect picture(three_stretches()) == "AA|NNN|ZZZ"
}

test "what follows a new handover needs a name before there's an answer" {
  var marking = three_stretches()
  marking.toggle_handover(4)
  expect picture(marking) == "AA|NN|?|ZZZ"
  expect marking.first_unnamed() == 4 and marking.answer() is none
  marking.name(4, :amara)
  expect marking.answer() == some([:amara, :amara, :noor, :noor, :amara, :zuri, :zuri, :zuri])
}

test "removing a handover keeps the earlier name, or the only one" {
  var marking = three_stretches()
  marking.toggle_handover(5)
  expect picture(marking) == "AA|NNNNNN"

  var half_named = Marking(4)
  half_named.toggle_handover(2)
  half_named.name(3, :zuri)
  half_named.toggle_handover(2)
  expect picture(half_named) == "ZZZZ"
}

test "nobody takes over at the first crossing" {
  var marking = three_stretches()
  marking.toggle_handover(0)
  expect marking == three_stretches()
}

test "a handover stops short of its neighbors and of the ends" {
  var marking = three_stretches()
  marking.move_handover(1, 99)
  expect picture(marking) == "AAAA|N|ZZZ"
  marking.move_handover(1, -99)
  marking.move_handover(2, 99)
  expect picture(marking) == "A|NNNNNN|Z"
}

test "only a named stretch can be turned sure, and back" {
  var marking = Marking(4)
  marking.toggle_handover(2)
  marking.name(0, :zuri)
  for crossing in [1, 2] { marking.toggle_sure(crossing) }
  expect picture(marking) == "ZZ!|??"
  marking.toggle_sure(0)
  expect picture(marking) == "ZZ|??"
}

fn sure_of_noor() -> Marking {
  var marking = three_stretches()
  marking.toggle_sure(3)
  marking
}

test "the same name keeps a stretch sure, and another clears it for good" {
  var marking = sure_of_noor()
  marking.name(4, :noor)
  expect picture(marking) == "AA|NNN!|ZZZ"
  for braider in [Braider.zuri, Braider.noor] { marking.name(4, braider) }
  expect picture(marking) == "AA|NNN|ZZZ"
}

test "a new handover leaves just the earlier part sure" {
  var marking = sure_of_noor()
  marking.toggle_handover(4)
  expect picture(marking) == "AA|NN!|?|ZZZ"
}

test "joined stretches are sure only if both were, with the same name" {
  (sure, second, expected) = each(
    ("02", Braider.amara, "AAAAA!|ZZZ"),
    ("02", Braider.noor, "AAAAA|ZZZ"),
    ("0", Braider.amara, "AAAAA|ZZZ"),
    ("2", Braider.amara, "AAAAA|ZZZ"),
  )

  var marking = three_stretches()
  marking.name(2, second)
  for digit in sure.bytes { marking.toggle_sure(Int(digit - '0')) }
  marking.toggle_handover(2)
  expect picture(marking) == expected
}

test "a sure stretch that's joined to an unnamed one gives it just its name" {
  var marking = Marking(4)
  marking.toggle_handover(2)
  named = each(0, 2)
  marking.name(named, :zuri)
  marking.toggle_sure(named)
  marking.toggle_handover(2)
  expect picture(marking) == "ZZZZ"
}

test "moving a pin keeps both sides as sure as they were" {
  var marking = sure_of_noor()
  marking.move_handover(1, 1)
  marking.move_handover(2, 7)
  expect picture(marking) == "A|NNNNNN!|Z"
}

type Place = Int where 0 <= it < 10

test "toggling changes just that handover, and never a name before it" (places: List<Place>) {
  var marking = Marking(10)
  for place in places {
    marking.name(place, Braider.all[place % 3])
    before = copy marking
    marking.toggle_handover(place)
    for crossing in 1..10 {
      has_changed = marking.has_handover_at(crossing) != before.has_handover_at(crossing)
      expect has_changed == (crossing == place)
    }

    for crossing in 0..place {
      if before.braider_at(crossing) is some(braider) {
        expect marking.braider_at(crossing) == braider
      }
    }
  }
}
