// What anyone can see or measure in a braid. Nothing here says whose hands made the hairstyle.
import json { Json }
import math

pub table Braider | label: Str {
  amara           | "Amara"
  noor            | "Noor"
  zuri            | "Zuri"
}

pub fn Braider.initial(self) -> Text { @label.first_bytes(1) }

// `notch` is how far a choice is from the middle one. `wobble` is the standard deviation, in
// points, by which anyone's crossings vary at that speed.
pub table Speed | label: Str | notch: Int | wobble: Int {
  slow          | "Slow"     | -1         | 8
  steady        | "Steady"   | 0          | 10
  quick         | "Quick"    | 1          | 12
}

// Finer hair takes more crossings to reach the same length.
pub table Thickness | label: Str | notch: Int | crossing_count: Size {
  fine              | "Fine"     | -1         | 56
  medium            | "Medium"   | 0          | 48
  thick             | "Thick"    | 1          | 40
}

pub data Setting { speed: Speed, thickness: Thickness }
Setting is Json

pub fn Setting.label(self) -> Text { "{@speed.name}, {@thickness.name}" }

// The rules count every measure in points away from a textbook crossing. This table turns points
// into what the lens shows.
pub table Measure | label: Str | textbook: F64 | per_point: F64 | high: Str | low: Str {
  tension         | "Tension"  | 200.0         | 1.0            | "tight"   | "loose"
  spacing         | "Spacing"  | 100.0         | 0.5            | "wide"    | "close"
  drift           | "Drift"    | 0.0           | 0.2            | "left"    | "right"
}

pub fn Measure.in_units(self, points: F64) -> F64 { @textbook + points * @per_point }

pub fn Measure.show(self, points: F64) -> Text {
  amount = @in_units(points)
  match self {
    :tension => "{amount.to_fixed(0)} g"
    :spacing => "{amount.to_fixed(1)}%"
    :drift => {
      sign = if amount >= 0.05 { "+" } else if amount <= -0.05 { "−" } else { "" }
      "{sign}{amount.abs().to_fixed(1)}°"
    }
  }
}

// A mark on the chart's scale. Every ten points is a whole number of each unit.
pub fn Measure.show_whole(self, points: Int) -> Text { @show(F64(points)).replace(".0", "") }

// How far either side of a figure its doubt reaches.
pub fn Measure.show_doubt(self, points: F64) -> Text {
  (points * @per_point).to_fixed(1) + match self {
    :tension => " g"
    :spacing => "%"
    :drift => "°"
  }
}

pub data Crossing { tension: Int, spacing: Int, drift: Int }

pub fn Crossing.points(self, measure: Measure) -> Int {
  match measure {
    :tension => @tension
    :spacing => @spacing
    :drift => @drift
  }
}

// The crossings run from the root to the tip.
pub data Braid { setting: Setting, crossings: List<Crossing> }

// A short braid that one student made in front of the player.
pub data Sample { braider: Braider, braid: Braid }

pub fn average(crossings: [Crossing], measure: Measure) -> F64? {
  if crossings.is_empty() { return none }
  math.sum_of(crossings, crossing => F64(crossing.points(measure))) / F64(crossings.size)
}
