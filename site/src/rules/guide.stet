// What the player has to compare a braid with. A guide is fitted as the rival's forecast is, but it
// also learns from the stretches that the player is sure of.
import ./braid { Braid, Braider, Crossing, Measure, Sample, Setting }
import ./challenge { BraidIndex, braid_count }
import ./estimate { Estimate, Line }
import ./game { Game, Verdict }
import ./lens { Lens }

// One student's lines, in the order of `Measure.all`, and how many crossings they rest on, which is
// none for her real habits. It's exact unless all its evidence was made unlike the braid.
pub data Guide { braider: Braider, lines: List<Line>, crossings: Int?, is_exact: Bool }

pub fn Guide.line(self, measure: Measure) -> Line { @lines[Int(measure)] }

// The guides for the braid under the lens. There's one for each student who has any evidence.
pub fn guides_for(game: Game, lens: Lens) -> List<Guide> {
  setting = game.braid(lens.braid).setting
  Braider.all.filter_map(braider => guide_for(braider, evidence_of(braider, game, lens), setting))
}

// Her samples, and then what's surely hers on each braid, as if that were one more sample.
fn evidence_of(braider: Braider, game: Game, lens: Lens) -> List<Sample> {
  game.samples.filter(sample => sample.braider == braider)
    + List.filled_by(braid_count, index => surely_hers(braider, game, lens, index))
}

fn surely_hers(braider: Braider, game: Game, lens: Lens, index: BraidIndex) -> Sample {
  (braid, marking) = (game.braid(index), game.markings[index])
  var crossings = List<Crossing>()
  for at, crossing in braid.crossings {
    if lens.measured[index][at] and marking.is_sure_at(at) and marking.braider_at(at) == braider {
      crossings.push(crossing)
    }
  }

  Sample { braider, braid: Braid { setting: braid.setting, crossings } }
}

fn guide_for(braider: Braider, evidence: [Sample], setting: Setting) -> Guide? {
  crossings = evidence.sum(it => it.braid.crossings.size)
  if crossings == 0 { return none }
  Guide {
    braider,
    lines: Measure.all.map(measure => Estimate(evidence, braider, measure).line(setting)),
    crossings,
    is_exact: evidence.any(it => it.braid.setting == setting and not it.braid.crossings.is_empty()),
  }
}

// Every student's real habits at this setting, which leave no doubt.
pub fn real_guides(verdict: Verdict, setting: Setting) -> List<Guide> {
  Braider.all.map(braider => {
    habits = verdict.students[Int(braider)]
    lines = Measure.all.map(it => Line { points: F64(habits.of(it).center(setting)), doubt: 0.0 })
    Guide { braider, lines, crossings: none, is_exact: true }
  })
}
