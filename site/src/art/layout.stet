// Where things lie on the stage. The braids run from left to right, each in its own lane.
import ../rules/braid { Braid, Crossing, Measure }
import ../rules/challenge { BraidIndex, braid_count }
import ./pen { Extent }

// Below this width there's no room for the model's head. The style sheets use the same figure.
const narrow_width = 640.0

// Where a braid's crossings lie along its length. Crossing i is between edges i and i + 1.
pub data Track { edges: List<F64>, step: F64 }

// `step` is the length of a textbook crossing.
pub fn Track.new(crossings: [Crossing], start: F64, step: F64) -> Track {
  var edges: List<F64> = [start]
  for at, crossing in crossings { edges.push(edges[at] + step * stretch_of(crossing)) }

  Track { edges, step }
}

pub fn Track.start(self) -> F64 { @edges[0] }

pub fn Track.end(self) -> F64 { @edges[@edges.size - 1] }

pub fn Track.middle_of(self, crossing: Int) -> F64 {
  (@edges[crossing] + @edges[crossing + 1]) / 2.0
}

// The crossing at this x, or the one at the nearer end.
pub fn Track.crossing_at(self, x: F64) -> Int {
  @edges[1..@edges.size - 1].count(edge => edge <= x)
}

// The edge that's nearest to this x.
pub fn Track.edge_near(self, x: F64) -> Int {
  crossing = @crossing_at(x)
  if x < @middle_of(crossing) { crossing } else { crossing + 1 }
}

// How many times as long as a textbook crossing this one is.
fn stretch_of(crossing: Crossing) -> F64 { Measure.spacing.in_units(F64(crossing.spacing)) / 100.0 }

pub fn is_narrow(width: F64) -> Bool { width < narrow_width }

// The braids begin here. Before that come the chart's scale, and the head if there's room.
pub fn root_x(width: F64) -> F64 {
  if is_narrow(width) { 40.0 } else { width * 0.25 }
}

// The longest braid ends here. After that come its tassel, and the chart's whiskers.
pub fn tip_x(width: F64) -> F64 { width - max(width * 0.07, 46.0) }

// Lays the braids out across a canvas, so that the longest leaves just enough room for its tassel.
pub fn tracks(braids: [Braid], width: F64) -> List<Track> {
  start = root_x(width)
  room = tip_x(width) - start
  longest = braids.map(braid => unit_track(braid).end()).max() else panic("there are no braids")
  braids.map(braid => Track(braid.crossings, start, unit_track(braid).step * room / longest))
}

// At this scale, a braid of textbook crossings is 1 long.
fn unit_track(braid: Braid) -> Track {
  Track(braid.crossings, 0.0, 1.0 / F64(braid.crossings.size))
}

// The line that a braid would follow if nobody drifted.
pub fn braid_y(extent: Extent, index: Int) -> F64 {
  extent.height / F64(braid_count) * (F64(index) + 0.44)
}

pub fn ribbon_y(extent: Extent, index: Int) -> F64 {
  extent.height / F64(braid_count) * (F64(index) + 0.85)
}

pub fn lane_at(extent: Extent, y: F64) -> BraidIndex {
  (y / extent.height * F64(braid_count)).floor().to_int_clamped(0, braid_count - 1)
}
