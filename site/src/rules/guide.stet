// What the player has to compare a braid with. A guide is fitted as the rival's forecast is, but it
// also learns from the stretches that the player is sure of.
import ./braid { Braid, Braider, Crossing, Measure, Setting }
import ./challenge { BraidIndex, braid_count }
import ./estimate { Estimate, Line }
import ./game { Game, Verdict }
import ./lens { Lens }
import ./marking { Marking }

// What a student's lines rest on.
pub type Basis = evidence(crossings: Int) | real_habits

// One student's lines, in the order of `Measure.all`. It's exact unless all its evidence was made
// unlike the braid.
pub data Guide { braider: Braider, lines: List<Line>, basis: Basis, is_exact: Bool }

pub fn Guide.line(self, measure: Measure) -> Line { @lines[Int(measure)] }

// Whether this crossing has been measured, and lies in a sure stretch with her name.
spec fn is_evidence(braider: Braider, marking: Marking, measured: [Bool], at: Int) -> Bool {
  measured.get(at) == true and any index, stretch in marking.stretches {
    stretch.is_sure and stretch.braider == braider and stretch.start <= at < marking.end_of(index)
  }
}

// Each such crossing of one braid, once.
spec fn sure_crossings(braider: Braider, game: Game, lens: Lens, index: BraidIndex) -> [Crossing] {
  crossings = game.braid(index).crossings
  range_list(0, crossings.size)
    .filter(at => is_evidence(braider, game.markings[index], lens.measured[index], at))
    .map(at => crossings[at])
}

// The guides for the braid under the lens. There's one for each student who has any evidence.
pub fn guides_for(game: Game, lens: Lens) -> List<Guide> {
  claim identical(result, Braider.all.filter_map(braider => {
    guide_for(braider, evidence_of(braider, game, lens), game.braid(lens.braid).setting)
  }))

  setting = game.braid(lens.braid).setting
  Braider.all.filter_map(braider => guide_for(braider, evidence_of(braider, game, lens), setting))
}

// Two games with the same evidence have the same lines, whatever their real hands, their other
// marks and crossings, or the moves that led to them.
pub proof fn only_evidence_counts(one: Game, its_lens: Lens, other: Game, other_lens: Lens) {
  require one.samples == other.samples and its_lens.braid == other_lens.braid
  require every index: BraidIndex {
    one.braid(index).setting == other.braid(index).setting and every braider: Braider {
      sure_crossings(braider, one, its_lens, index)
        == sure_crossings(braider, other, other_lens, index)
    }
  }

  claim if guides_for(one, its_lens) returns these and guides_for(other, other_lens) returns those {
    identical(these, those)
  }
}

// The braiding that's taken for hers: that of her samples, and then what's surely hers on each of
// the hairstyle's braids.
fn evidence_of(braider: Braider, game: Game, lens: Lens) -> List<Braid> {
  spec ordered = game.samples.filter(sample => sample.braider == braider).map(it => it.braid)
  claim result.size == ordered.size + braid_count and result[..ordered.size] == ordered
  claim every index: BraidIndex {
    part = result[ordered.size + index]
    part.setting == game.braid(index).setting
      and part.crossings == sure_crossings(braider, game, lens, index)
  }

  game.samples.filter(sample => sample.braider == braider).map(it => it.braid)
    + List.filled_by(braid_count, index => surely_hers(braider, game, lens, index))
}

fn surely_hers(braider: Braider, game: Game, lens: Lens, index: BraidIndex) -> Braid {
  claim result.setting == game.braid(index).setting
  claim result.crossings == sure_crossings(braider, game, lens, index)

  (braid, marking) = (game.braid(index), game.markings[index])
  var crossings = List<Crossing>()
  for at, crossing in braid.crossings {
    if lens.measured[index][at] and marking.is_sure_at(at) and marking.braider_at(at) == braider {
      crossings.push(crossing)
    }
  }

  Braid { setting: braid.setting, crossings }
}

fn guide_for(braider: Braider, evidence: [Braid], setting: Setting) -> Guide? {
  claim (result is none) == every part in evidence { part.crossings.is_empty() }
  claim if result is some(guide) {
    guide.braider == braider
      and guide.basis == :evidence(evidence.sum(part => part.crossings.size))
      and guide.is_exact
        == any part in evidence { part.setting == setting and part.crossings.size > 0 }
  }

  crossings = evidence.sum(it => it.crossings.size)
  if crossings == 0 { return none }
  Guide {
    braider,
    lines: Measure.all.map(measure => Estimate.from_braids(evidence, measure).line(setting)),
    basis: :evidence(crossings),
    is_exact: evidence.any(it => it.setting == setting and not it.crossings.is_empty()),
  }
}

// Every student's real habits at this setting, which leave no doubt.
pub fn real_guides(verdict: Verdict, setting: Setting) -> List<Guide> {
  Braider.all.map(braider => {
    habits = verdict.students[Int(braider)]
    lines = Measure.all.map(it => Line { points: F64(habits.of(it).center(setting)), doubt: 0.0 })
    Guide { braider, lines, basis: :real_habits, is_exact: true }
  })
}
