// What the player has to compare a braid with. Unlike the rival's forecast, a guide is just the
// samples, with no allowance for a different speed or thickness.
import ./braid { Braider, Crossing, Sample, Setting }

// One student's samples that come nearest to a braid's setting, taken together.
pub data Guide {
  braider: Braider,
  settings: List<Setting>,
  crossings: List<Crossing>,
  is_exact: Bool,
}

// There's a guide for each student who has given a sample.
pub fn guides_for(samples: [Sample], setting: Setting) -> List<Guide> {
  Braider.all.filter_map(braider => guide_for(braider, samples, setting))
}

fn guide_for(braider: Braider, samples: [Sample], setting: Setting) -> Guide? {
  hers = samples.filter(sample => sample.braider == braider).map(sample => sample.braid)
  least = try hers.map(braid => distance(braid.setting, setting)).min()
  var guide = Guide { braider, settings: [], crossings: [], is_exact: least == 0 }
  for braid in hers {
    if distance(braid.setting, setting) != least { continue }
    if not guide.settings.has(braid.setting) { guide.settings.push(braid.setting) }
    guide.crossings.extend(braid.crossings)
  }

  guide
}

fn distance(a: Setting, b: Setting) -> Int {
  (a.speed.notch - b.speed.notch).pow(2) + (a.thickness.notch - b.thickness.notch).pow(2)
}
