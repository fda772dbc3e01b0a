const plain = Habit { usual: 6, per_speed: -2, per_thickness: 2 }

test "a student with no marked habit is said to have none" {
  expect describe(Habits { tension: plain, spacing: plain, drift: plain })
    == "Her crossings are usually near the textbook. Speed hardly changes them, and thicker hair hardly changes them."
}

test "every marked habit is named, with the strongest reaction of each kind" {
  habits = Habits {
    tension: Habit { usual: 7, per_speed: -8, per_thickness: 4 },
    spacing: Habit { usual: -20, per_speed: 5, per_thickness: 0 },
    drift: Habit { usual: -9, per_speed: 1, per_thickness: 6 },
  }

  expect describe(habits)
    == "Her crossings are usually tight, closely spaced and drifting right. Speed loosens them, and thicker hair pulls them left."
  expect describe(Habits { ..habits, tension: plain, drift: plain })
    == "Her crossings are usually closely spaced. Speed spreads them out, and thicker hair hardly changes them."
}
