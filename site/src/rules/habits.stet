// How a student's habits turn into crossings. `Habits.cross` makes every crossing in the game,
// whether it's for a sample or for the hairstyle.
import random { Rng }
import ./braid { Crossing, Measure, Setting, Speed }
import ./dice { between }

pub type Points = Int where -100 <= it <= 100

// Where one measure usually lies, and how far it moves for each notch of speed and of thickness.
pub data Habit { usual: Points, per_speed: Points, per_thickness: Points }

pub data Habits { tension: Habit, spacing: Habit, drift: Habit }

pub fn Habits.of(self, measure: Measure) -> Habit {
  match measure {
    :tension => @tension
    :spacing => @spacing
    :drift => @drift
  }
}

// The value that a student's crossings scatter around at this setting.
pub fn Habit.center(self, setting: Setting) -> Int {
  @usual + @per_speed * setting.speed.notch + @per_thickness * setting.thickness.notch
}

// Whether these hands could have made this crossing.
pub fn Habits.could_make(self, crossing: Crossing, setting: Setting) -> Bool {
  reach = 3 * setting.speed.wobble
  Measure.all.all(measure => {
    center = @of(measure).center(setting)
    center - reach <= crossing.points(measure) <= center + reach
  })
}

pub fn Habits.cross(self, setting: Setting, edit rng: Rng) -> Crossing {
  claim @could_make(result, setting)
  claim @explains(result, setting, old rng) and rng == rolled(setting.speed, old rng).1

  stray = roll(setting.speed, edit rng)
  Crossing {
    tension: @tension.center(setting) + stray.tension,
    spacing: @spacing.center(setting) + stray.spacing,
    drift: @drift.center(setting) + stray.drift,
  }
}

// Each measure is exactly what these habits give, plus the next roll of the dice.
pub spec fn Habits.explains(self, crossing: Crossing, setting: Setting, dice: Rng) -> Bool {
  stray = rolled(setting.speed, dice).0
  every measure: Measure {
    habit = @of(measure)
    crossing.points(measure)
      == habit.usual
        + habit.per_speed * setting.speed.notch
        + habit.per_thickness * setting.thickness.notch
        + stray.points(measure)
  }
}

// The next roll, and the dice as it leaves them.
spec fn rolled(speed: Speed, dice: Rng) -> (Crossing, Rng) {
  var rng = dice
  stray = roll(speed, edit rng)
  (stray, rng)
}

pub spec fn dice_after(rolls: Int, speed: Speed, dice: Rng) -> Rng {
  if rolls <= 0 { dice } else { rolled(speed, dice_after(rolls - 1, speed, dice)).1 }
}

// How far one crossing strays from the habit. This isn't told whose crossing it is, or what for.
fn roll(speed: Speed, edit rng: Rng) -> Crossing {
  Crossing {
    tension: wobble(speed, edit rng),
    spacing: wobble(speed, edit rng),
    drift: wobble(speed, edit rng),
  }
}

// The sum of three even draws is close to a bell curve, but never strays far.
fn wobble(speed: Speed, edit rng: Rng) -> Int {
  size = speed.wobble
  between(-size, size, edit rng) + between(-size, size, edit rng) + between(-size, size, edit rng)
}

// `spread` limits the usual values, and `reaction` limits what speed and thickness do to them.
pub fn Habits.draw(spread: Points, reaction: Points, edit rng: Rng) -> Habits {
  Habits {
    tension: Habit.draw(spread, reaction, edit rng),
    spacing: Habit.draw(spread, reaction, edit rng),
    drift: Habit.draw(spread, reaction, edit rng),
  }
}

fn Habit.draw(spread: Points, reaction: Points, edit rng: Rng) -> Habit {
  Habit {
    usual: between(-spread, spread, edit rng),
    per_speed: between(-reaction, reaction, edit rng),
    per_thickness: between(-reaction, reaction, edit rng),
  }
}

// How far apart two students' typical crossings are at this setting, in points.
pub fn Habits.distance_to(self, other: Habits, setting: Setting) -> F64 {
  gaps = Measure.all.map(it => @of(it).center(setting) - other.of(it).center(setting))
  F64(gaps.sum(gap => gap * gap)).sqrt()
}
