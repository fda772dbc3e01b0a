import math
import ./braid { average }

const student = Habits {
  tension: Habit { usual: 20, per_speed: -6, per_thickness: 2 },
  spacing: Habit { usual: -10, per_speed: 3, per_thickness: 8 },
  drift: Habit { usual: 0, per_speed: 0, per_thickness: -5 },
}

const quick_and_fine = Setting { speed: :quick, thickness: :fine }

fn many_crossings(setting: Setting) -> List<Crossing> {
  var rng = random.new(1)
  List.filled_by(4000, _ => student.cross(setting, edit rng))
}

test "crossings center on the habit, as speed and thickness shift it" {
  crossings = many_crossings(quick_and_fine)
  for (measure, expected) in [
    (Measure.tension, 12.0),
    (Measure.spacing, -15.0),
    (Measure.drift, 5.0),
  ] {
    expect average(crossings, measure) is some(found) and found.is_near(expected, 0.6)
  }
}

test "crossings vary by about the wobble of their speed" {
  speed = each(Speed.slow, Speed.steady, Speed.quick)
  crossings = many_crossings(Setting { speed, thickness: :medium })
  variance = math.sum_of(crossings, it => F64(it.drift * it.drift)) / F64(crossings.size)
  expect variance.sqrt().is_near(F64(speed.wobble), 1.0)
}

test "a crossing that strays too far in any one measure isn't this student's" {
  expect student.could_make(Crossing { tension: 48, spacing: -51, drift: 5 }, quick_and_fine)
  expect not student.could_make(Crossing { tension: 49, spacing: -15, drift: 5 }, quick_and_fine)
  expect not student.could_make(Crossing { tension: 12, spacing: -52, drift: 5 }, quick_and_fine)
  expect not student.could_make(Crossing { tension: 12, spacing: -15, drift: 42 }, quick_and_fine)
}

test "the distance between students depends on the setting" {
  other = Habits {
    ..student,
    tension: Habit { usual: 23, per_speed: -6, per_thickness: 2 },
    drift: Habit { usual: 0, per_speed: 4, per_thickness: -5 },
  }

  expect student.distance_to(other, Setting { speed: :steady, thickness: :fine }) == 3.0
  expect student.distance_to(other, quick_and_fine) == 5.0
}
