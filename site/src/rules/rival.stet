// The statistical reading that the player competes with. It's a hidden Markov model whose state is
// the braider. It's given samples and a bare braid, so it can't see anyone's real habits.
import math
import ./braid { Braid, Braider, Crossing, Measure, Sample }
import ./estimate { Estimate, Forecast }

// The chance that any one crossing begins a new turn.
const handover_chance = 0.06

// A weight for each braider, in the order of `Braider.all`.
pub type Odds = List<F64>

// For each crossing, the odds on each braider, and the likeliest one.
pub data Reading { odds: List<Odds>, hands: List<Braider> }

pub fn read_braid(samples: [Sample], braid: Braid) -> Reading {
  claim result.hands.size == braid.crossings.size and result.odds.size == braid.crossings.size

  forecasts = Braider.all.map(braider => {
    Measure.all.map(measure => Estimate(samples, braider, measure).forecast(braid.setting))
  })

  odds = smoothed(braid.crossings.map(crossing => fit(crossing, forecasts)))
  Reading { hands: odds.map(likeliest), odds }
}

// How well one crossing, taken by itself, fits each braider's forecasts.
fn fit(crossing: Crossing, forecasts: [List<Forecast>]) -> Odds {
  logs = forecasts.map(hers => math.sum_of_pairs(Measure.all, hers, (measure, forecast) => {
    forecast.log_likelihood(F64(crossing.points(measure)))
  }))

  // Scaling by the best fit keeps an odd crossing from rounding every weight to zero.
  best = logs.max() else panic("there are no braiders")
  logs.map(log => (log - best).exp())
}

// Weighs each crossing's own fit with what comes before and after it. This is the forward-backward
// algorithm, and since a handover looks the same both ways, one sweep does for both.
fn smoothed(fits: [Odds]) -> List<Odds> {
  from_root = sweep(fits)
  from_tip = sweep(fits.reversed()).reversed()
  List.filled_by(fits.size, at => combined(combined(from_root[at], fits[at]), from_tip[at]))
}

// The odds at each crossing, going only by the crossings before it.
fn sweep(fits: [Odds]) -> List<Odds> {
  var found = List<Odds>()
  var odds = List.filled(Braider.all.size, 1.0 / F64(Braider.all.size))
  for own_fit in fits {
    found.push(odds)
    odds = combined(odds, own_fit).map(one_crossing_later)
  }

  found
}

// A braider either carries on, or takes over from one of the other two.
fn one_crossing_later(chance: F64) -> F64 {
  chance * (1.0 - handover_chance) + (1.0 - chance) * handover_chance / 2.0
}

fn combined(a: Odds, b: Odds) -> Odds {
  total = math.dot(a, b)
  List.filled_by(a.size, i => a[i] * b[i] / total)
}

fn likeliest(odds: Odds) -> Braider {
  Braider.all.max_by(braider => odds[Int(braider)]) else panic("there are no braiders")
}
