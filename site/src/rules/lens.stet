// Where the lens is, and which crossings it has passed over and so measured.
import json { Json }
import ./braid { Braid, Crossing }
import ./challenge { BraidIndex, braid_count }

// The lens measures this many crossings on each side of its center.
const reach = 2

pub type Lens {
  pub readonly braid: BraidIndex,
  pub readonly crossing: Int,
  pub readonly measured: List<List<Bool>>,
}
  claim @measured.size == braid_count and every flags in @measured { flags.size >= 1 }
  claim 0 <= @crossing < @measured[@braid].size

  // The lens goes on fitting its braids, and never forgets a crossing that it has measured.
  claim every method {
    every index, flags in old @measured {
      @measured[index].size == flags.size
        and every at, was_measured in flags { @measured[index][at] or not was_measured }
    }
  }

pub Lens is Json

// It starts at the root of the first braid.
pub fn Lens.new(braids: [Braid]) -> Lens {
  require braids.size == braid_count and braids.all(braid => braid.crossings.size >= 1)
  claim every index, flags in result.measured { flags.size == braids[index].crossings.size }

  measured = braids.map(braid => List.filled(braid.crossings.size, false))
  var lens = Lens { braid: 0, crossing: 0, measured }
  lens.place(0, reach)
  lens
}

// A lens as it was left somewhere else, or none if it's off its braid.
pub fn Lens.of(braid: Int, crossing: Int, take measured: List<List<Bool>>) -> Lens? {
  require measured.size == braid_count and measured.all(flags => flags.size >= 1)

  index = try BraidIndex.of(braid)
  if not (0 <= crossing < measured[index].size) { return none }
  Lens { braid: index, crossing, measured }
}

// All that's been measured since `before` is these crossings of the braid under the lens.
spec fn has_measured(lens: Lens, before: Lens, first: Int, last: Int) -> Bool {
  every index, flags in before.measured {
    lens.measured[index].size == flags.size and every at, was_measured in flags {
      lens.measured[index][at] == (was_measured or (index == lens.braid and first <= at <= last))
    }
  }
}

// Lifts the lens and puts it down on the nearest crossing to this one.
pub fn Lens.place(edit self, braid: BraidIndex, crossing: Int) {
  claim @braid == braid and @crossing == crossing.clamp(0, @measured[braid].size - 1)
  claim has_measured(self, old self, @crossing - 2, @crossing + 2)

  @braid = braid
  @crossing = crossing.clamp(0, @measured[braid].size - 1)
  @slide_to(crossing)
}

// Measures everything on the way, however fast the lens is moved.
pub fn Lens.slide_to(edit self, crossing: Int) {
  claim @braid == old @braid and @crossing == crossing.clamp(0, @measured[@braid].size - 1)
  claim has_measured(
    self,
    old self,
    min(old @crossing, @crossing) - 2,
    max(old @crossing, @crossing) + 2,
  )

  last = @measured[@braid].size - 1
  goal = crossing.clamp(0, last)
  from = max(min(@crossing, goal) - reach, 0)
  to = min(max(@crossing, goal) + reach, last)
  for at in from..=to { @measured[@braid][at] = true }

  @crossing = goal
}

pub fn Lens.measure_everything(edit self) {
  claim every flags in @measured { not flags.has(false) }

  @measured = @measured.map(flags => List.filled(flags.size, true))
}

// Moves to the braid above or below, at the same share of its length.
pub fn Lens.change_braid(edit self, by: Int) {
  braid = BraidIndex.of(@braid + by) else return
  @place(braid, (2 * @crossing + 1) * @measured[braid].size / (2 * @measured[@braid].size))
}

// The measured crossings of the braid under the lens, from `start` up to `end`.
pub fn Lens.measured_between(self, crossings: [Crossing], start: Int, end: Int) -> List<Crossing> {
  var found = List<Crossing>()
  for at in start..end {
    if @measured[@braid][at] { found.push(crossings[at]) }
  }

  found
}
