import random

// The answer comes first, and the exclusions are made to leave just that. There are 3^30
// combinations, so only code whose work follows what's left can finish.
test "a matrix of many axes is expanded if its exclusions leave few combinations" (seed: u64) {
  var rng = random.new(seed)
  values: List<Text> = ["a", "b", "c"]
  var wanted: List<Combination> = values.map(value => [value]), exclusions = List<Exclusion>()
  for axis in 1..30 {
    // This axis's value follows from that of any one before it.
    leader = rng.below(axis)
    var shuffled = copy values
    rng.shuffle(edit shuffled)
    for at, edit combination in wanted {
      combination.push(shuffled[at])
      leading = values.first_where(it => it == combination[leader]) else panic("it's one of them")
      for value in values {
        if value == shuffled[at] { continue }
        var choices: List<Choice> = [
          Choice { axis: leader, value: leading },
          Choice { axis, value },
        ]
        rng.shuffle(edit choices)
        exclusions.push(Exclusion { choices })
      }
    }
  }

  rng.shuffle(edit exclusions)
  expect expand(List.filled(30, values), exclusions) == wanted
}
