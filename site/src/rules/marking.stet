// The player's marks on one braid. Handovers cut it into stretches, and each stretch gets a name.
import json { Json }
import ./braid { Braider }

// A stretch runs from its start up to the next one's, or to the tip. If the player is sure of its
// name, the chart's lines learn from it.
pub data Stretch { start: Int, braider: Braider? = none, is_sure: Bool = false }
Stretch is Json

pub type Marking { pub readonly size: Size, pub readonly stretches: List<Stretch> }
  claim @stretches.size >= 1 and @stretches[0].start == 0
  claim every stretch in @stretches { 0 <= stretch.start < @size }
  claim every stretch in @stretches { stretch.braider is not none or not stretch.is_sure }
  // allow(slow-guard): a saved marking has at most one stretch for each of a braid's 56 crossings.
  claim every later in 0..@stretches.size {
    every earlier in 0..later { @stretches[earlier].start < @stretches[later].start }
  }

pub Marking is Json

pub fn Marking.new(size: Size) -> Marking {
  require size >= 1
  claim result.size == size and result.stretches == [Stretch { start: 0 }]

  Marking { size, stretches: [Stretch { start: 0 }] }
}

// Gives none unless the stretches begin at the root, are in order, and are named where they're
// sure.
pub fn Marking.of(size: Size, take stretches: List<Stretch>) -> Marking? {
  claim if result is some(marking) { marking.size == size and marking.stretches == stretches }

  if stretches.first()?.start != 0 { return none }
  for index, stretch in stretches {
    if index > 0 and stretch.start <= stretches[index - 1].start { return none }
    if stretch.start >= size or (stretch.is_sure and stretch.braider is none) { return none }
  }

  Marking { size, stretches }
}

// The first crossing after this stretch.
pub fn Marking.end_of(self, index: Int) -> Int {
  if index + 1 < @stretches.size { @stretches[index + 1].start } else { @size }
}

pub fn Marking.stretch_at(self, crossing: Int) -> Int {
  require 0 <= crossing < @size

  // Every crossing lies in exactly one stretch.
  claim 0 <= result < @stretches.size
  claim every index, stretch in @stretches {
    (stretch.start <= crossing < @end_of(index)) == (index == result)
  }

  @stretches.find_last_where(stretch => stretch.start <= crossing) else panic("one starts at 0")
}

pub fn Marking.braider_at(self, crossing: Int) -> Braider? {
  require 0 <= crossing < @size
  claim every index, stretch in @stretches {
    if stretch.start <= crossing < @end_of(index) { result == stretch.braider }
  }

  @stretches[@stretch_at(crossing)].braider
}

pub fn Marking.is_sure_at(self, crossing: Int) -> Bool {
  require 0 <= crossing < @size
  claim every index, stretch in @stretches {
    if stretch.start <= crossing < @end_of(index) { result == stretch.is_sure }
  }

  @stretches[@stretch_at(crossing)].is_sure
}

pub fn Marking.has_handover_at(self, crossing: Int) -> Bool {
  claim result == (0 < crossing < @size and @stretch_at(crossing - 1) != @stretch_at(crossing))

  crossing > 0 and @stretches.any(stretch => stretch.start == crossing)
}

// Names the stretch that holds this crossing. It stays sure only if it had that name already.
pub fn Marking.name(edit self, crossing: Int, braider: Braider) {
  require 0 <= crossing < @size
  claim @size == old @size and @stretches.size == old @stretches.size
  claim every index, stretch in old @stretches {
    @stretches[index]
      == if index == old @stretch_at(crossing) {
        Stretch { ..stretch, braider, is_sure: stretch.is_sure and stretch.braider == braider }
      } else {
        stretch
      }
  }

  index = @stretch_at(crossing)
  if @stretches[index].braider != braider { @stretches[index].is_sure = false }
  @stretches[index].braider = braider
}

// Turns the stretch that holds this crossing sure, or back. One that has no name stays as it is.
pub fn Marking.toggle_sure(edit self, crossing: Int) {
  require 0 <= crossing < @size
  claim @size == old @size and @stretches.size == old @stretches.size
  claim every index, stretch in old @stretches {
    @stretches[index]
      == if index == old @stretch_at(crossing) and stretch.braider is not none {
        Stretch { ..stretch, is_sure: not stretch.is_sure }
      } else {
        stretch
      }
  }

  index = @stretch_at(crossing)
  if @stretches[index].braider is none { return }
  @stretches[index].is_sure = not @stretches[index].is_sure
}

// Marks that someone takes over at this crossing, or takes that mark away. A new stretch has no
// name, and one that loses its mark becomes part of the one before it.
pub fn Marking.toggle_handover(edit self, crossing: Int) {
  require 0 <= crossing < @size
  claim @size == old @size
  claim if crossing == 0 { identical(self, old self) }
  claim every at in 1..@size {
    (@has_handover_at(at) != old @has_handover_at(at)) == (at == crossing)
  }

  // A new handover clears the name from there to the next one, and from no other crossing.
  spec end = old @end_of(old @stretch_at(crossing))
  claim if crossing > 0 and not old @has_handover_at(crossing) {
    every at in 0..@size {
      @braider_at(at) == if crossing <= at < end { none } else { old @braider_at(at) }
    }
  }

  // Two stretches that are joined get the earlier name, or the only one. The rest keep theirs.
  claim if old @has_handover_at(crossing) {
    every at in 0..@size {
      @braider_at(at)
        == if @stretch_at(at) != @stretch_at(crossing) {
          old @braider_at(at)
        } else if old @braider_at(crossing - 1) is none {
          old @braider_at(crossing)
        } else {
          old @braider_at(crossing - 1)
        }
    }
  }

  // What follows a new handover isn't sure. Joined stretches are sure if both were, with one name.
  claim if crossing > 0 and not old @has_handover_at(crossing) {
    every at in 0..@size {
      @is_sure_at(at) == (old @is_sure_at(at) and not (crossing <= at < end))
    }
  }

  claim if old @has_handover_at(crossing) {
    every at in 0..@size {
      @is_sure_at(at)
        == if @stretch_at(at) != @stretch_at(crossing) {
          old @is_sure_at(at)
        } else {
          old @is_sure_at(crossing - 1)
            and old @is_sure_at(crossing)
            and old @braider_at(crossing - 1) == old @braider_at(crossing)
        }
    }
  }

  // The lines never learn from a crossing, or under a name, that the player hadn't been sure of.
  claim every at in 0..@size {
    if @is_sure_at(at) {
      old @is_sure_at(at) and @braider_at(at) == old @braider_at(at)
    }
  }

  if crossing == 0 { return }
  index = @stretch_at(crossing)
  if @stretches[index].start == crossing {
    removed = @stretches.remove(index)
    edit joined = @stretches[index - 1]
    joined.is_sure = joined.is_sure and removed.is_sure and joined.braider == removed.braider
    if joined.braider is none { joined.braider = removed.braider }
  } else {
    @stretches.insert(index + 1, Stretch { start: crossing })
  }
}

// Moves the handover that begins this stretch as near to `to` as its neighbors allow.
pub fn Marking.move_handover(edit self, index: Int, to: Int) {
  require 1 <= index < @stretches.size
  claim @size == old @size and @stretches.size == old @stretches.size
  claim every i, stretch in old @stretches {
    @stretches[i].braider == stretch.braider
      and @stretches[i].is_sure == stretch.is_sure
      and (i == index or @stretches[i].start == stretch.start)
  }

  claim if @stretches[index - 1].start < to < @end_of(index) { @stretches[index].start == to }
  claim if to <= @stretches[index - 1].start {
    @stretches[index].start == @stretches[index - 1].start + 1
  }

  claim if to >= @end_of(index) { @stretches[index].start == @end_of(index) - 1 }

  start = to.clamp(@stretches[index - 1].start + 1, @end_of(index) - 1)
  @stretches[index].start = start
}

// The middle of the first stretch that has no name.
pub fn Marking.first_unnamed(self) -> Int? {
  claim if result is none {
    every crossing in 0..@size { @braider_at(crossing) is not none }
  }

  claim if result is some(crossing) { 0 <= crossing < @size and @braider_at(crossing) is none }

  index = try @stretches.find_where(stretch => stretch.braider is none)
  (@stretches[index].start + @end_of(index)) / 2
}

// One braider for every crossing, or none while a stretch has no name.
pub fn Marking.answer(self) -> List<Braider>? {
  claim (result is none) == any crossing in 0..@size { @braider_at(crossing) is none }
  claim if result is some(hands) {
    hands.size == @size and every crossing, braider in hands { @braider_at(crossing) == braider }
  }

  var hands = List<Braider>()
  for crossing in 0..@size { hands.push(try @braider_at(crossing)) }

  hands
}
