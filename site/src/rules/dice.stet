// Links and saved games need each challenge to be dealt in the same way for good. Stet promises
// that of `stream`, `below` and `sample` from one release to the next, but not of `Rng.between`.
import random { Rng }

// Any number from `low` to `high`, including both.
pub fn between(low: Int, high: Int, edit rng: Rng) -> Int {
  require low <= high
  claim low <= result <= high

  low + rng.below(high - low + 1)
}
