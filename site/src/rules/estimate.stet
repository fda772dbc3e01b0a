// What a student's braiding says about one of her measures, by Bayesian linear regression on speed
// and thickness.
import math
import ./braid { Braid, Braider, Measure, Sample, Setting }

// Before any sample, a student is taken to be near the textbook. These are standard deviations in
// points, and are the same for every challenge.
const usual_doubt = 14.0
const reaction_doubt = 5.5

// A value for each of the usual level, the reaction to speed and the reaction to thickness.
type Weights = [F64; 3]

pub type Estimate { mean: Weights, covariance: [Weights; 3] }

// A bell curve for the next crossing.
pub data Forecast { mean: F64, variance: F64 }

// Where a student's crossings center, and the standard deviation of that. Both are in points.
pub data Line { points: F64, doubt: F64 }

// Goes by this student's samples, and passes over the rest.
pub fn Estimate.new(samples: [Sample], braider: Braider, measure: Measure) -> Estimate {
  var estimate = Estimate.textbook()
  for sample in samples {
    if sample.braider == braider { estimate.learn_braid(sample.braid, measure) }
  }

  estimate
}

// Takes all of these to be one student's.
pub fn Estimate.from_braids(braids: [Braid], measure: Measure) -> Estimate {
  var estimate = Estimate.textbook()
  for braid in braids { estimate.learn_braid(braid, measure) }

  estimate
}

fn Estimate.textbook() -> Estimate {
  Estimate {
    mean: [0.0; 3],
    covariance: [
      [usual_doubt * usual_doubt, 0.0, 0.0],
      [0.0, reaction_doubt * reaction_doubt, 0.0],
      [0.0, 0.0, reaction_doubt * reaction_doubt],
    ],
  }
}

// The variance has both the student's wobble and what her braiding has left unknown.
pub fn Estimate.forecast(self, setting: Setting) -> Forecast {
  wobble = F64(setting.speed.wobble)
  Forecast {
    mean: math.dot(@mean, inputs(setting)),
    variance: math.dot(@leverage(setting), inputs(setting)) + wobble * wobble,
  }
}

// The doubt is only what her braiding has left unknown, without the student's wobble.
pub fn Estimate.line(self, setting: Setting) -> Line {
  Line {
    points: @forecast(setting).mean,
    doubt: math.dot(@leverage(setting), inputs(setting)).sqrt(),
  }
}

fn Estimate.learn_braid(edit self, braid: Braid, measure: Measure) {
  for crossing in braid.crossings { @learn(braid.setting, F64(crossing.points(measure))) }
}

// Takes in one crossing, as a step of a Kalman filter does.
fn Estimate.learn(edit self, setting: Setting, points: F64) {
  expected = @forecast(setting)
  leverage = @leverage(setting)
  for row in 0..3 {
    gain = leverage[row] / expected.variance
    @mean[row] += gain * (points - expected.mean)
    for column in 0..3 { @covariance[row][column] -= gain * leverage[column] }
  }
}

// The covariance of each weight with a crossing at this setting.
fn Estimate.leverage(self, setting: Setting) -> List<F64> {
  @covariance.map(row => math.dot(row, inputs(setting)))
}

fn inputs(setting: Setting) -> Weights {
  [1.0, F64(setting.speed.notch), F64(setting.thickness.notch)]
}

// This leaves out a constant that's the same for every forecast.
pub fn Forecast.log_likelihood(self, points: F64) -> F64 {
  -0.5 * ((points - @mean).powi(2) / @variance + @variance.ln())
}
