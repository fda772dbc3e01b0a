// A student's habits in words, for after the verdict.
import ./braid { Measure }
import ./habits { Habit, Habits }

// A usual level or a reaction that's smaller than this many points isn't worth a mention.
const notable_level = 7
const notable_reaction = 3

pub fn describe(habits: Habits) -> Text {
  traits = Measure.all
    .filter(measure => habits.of(measure).usual.abs() >= notable_level)
    .map(measure => adjective(measure, habits.of(measure).usual > 0))
  usually = if traits.is_empty() { "near the textbook" } else { in_a_list(traits) }
  speed = strongest_reaction(habits, habit => habit.per_speed)
  thickness = strongest_reaction(habits, habit => habit.per_thickness)
  "Her crossings are usually {usually}. Speed {speed}, and thicker hair {thickness}."
}

fn strongest_reaction(habits: Habits, reaction: fn(Habit) -> Int) -> Str {
  measure =
    Measure.all.max_by(it => reaction(habits.of(it)).abs()) else panic("there are no measures")
  points = reaction(habits.of(measure))
  if points.abs() < notable_reaction { "hardly changes them" } else { effect(measure, points > 0) }
}

fn in_a_list(words: [Str]) -> Text {
  last = words.size - 1
  if last == 0 { return words[0] }
  words[..last].join(", ") + " and " + words[last]
}

table adjective(measure: Measure, is_high: Bool) -> Str {
  :tension | true  => "tight"
  :tension | false => "loose"
  :spacing | true  => "widely spaced"
  :spacing | false => "closely spaced"
  :drift   | true  => "drifting left"
  :drift   | false => "drifting right"
}

table effect(measure: Measure, is_higher: Bool) -> Str {
  :tension | true  => "tightens them"
  :tension | false => "loosens them"
  :spacing | true  => "spreads them out"
  :spacing | false => "crowds them"
  :drift   | true  => "pulls them left"
  :drift   | false => "pulls them right"
}
