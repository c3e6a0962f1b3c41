import random
import ./matrix { Choice }

// An exclusion can name a value that its axis doesn't have, as one from a template may.
const values: List<Text> = ["a", "b", "c", "d"]

test "a matrix stays within just the limits that building it one axis at a time would" (seed: u64) {
  var rng = random.new(seed)
  axes = List.filled_by(
    1 + rng.below(7),
    _ => List.filled_by(1 + rng.below(5), _ => values[rng.below(4)]),
  )
  exclusions = List.filled_by(rng.below(20), _ => {
    named = Set.of(List.filled_by<Size>(1 + rng.below(4), _ => rng.below(axes.size)))
    Exclusion { choices: named.map(axis => Choice { axis, value: values[rng.below(4)] }) }
  })

  distinct = axes.map(listed => Set.of(listed))
  sizes =
    List.filled_by(axes.size, at => matrix.expand(axes[..at], exclusions).size * distinct[at].size)
  largest = sizes.max() else panic("there's an axis")
  expect stays_within(largest, distinct, exclusions)
  expect largest == 1 or not stays_within(largest - 1, distinct, exclusions)
}
