// Expands a job's matrix into its platform combinations.

// One value for each axis, in the order of the axes.
pub type Combination = List<Text>

// The combinations that have all of these values. Each axis is given by its position.
pub data Exclusion { choices: List<Choice> }
pub data Choice { axis: Size, value: Str }

pub spec fn is_combination(values: [Text], axes: [List<Text>]) -> Bool {
  values.size == axes.size and every at in 0..axes.size { axes[at].has(values[at]) }
}

pub spec fn is_excluded(values: [Text], exclusions: [Exclusion]) -> Bool {
  any exclusion in exclusions {
    every choice in exclusion.choices {
      choice.axis < values.size and values[choice.axis] == choice.value
    }
  }
}

// With no axes there's one combination, which is empty.
pub fn expand(axes: [List<Text>], exclusions: [Exclusion]) -> List<Combination> {
  claim every values: Combination {
    result.has(values) == (is_combination(values, axes) and not is_excluded(values, exclusions))
  }

  claim every i in 0..result.size {
    every j in 0..i { result[i] != result[j] }
  }

  var combinations = Set<Combination>()
  combinations.add(Combination())
  leave_out(edit combinations, exclusions)
  for done, axis in axes {
    invariant every values: Combination {
      combinations.has(values)
        == (is_combination(values, axes[..done]) and not is_excluded(values, exclusions))
    }

    // An excluded beginning is dropped at once, since each further axis would multiply it.
    combinations = extended(combinations.keys(), axis)
    leave_out(edit combinations, exclusions.filter(it => it.ends_at(done)))
  }

  combinations.keys()
}

fn leave_out(edit combinations: Set<Combination>, exclusions: [Exclusion]) {
  claim every values: Combination {
    combinations.has(values)
      == ((old combinations).has(values) and not is_excluded(values, exclusions))
  }

  combinations.retain(values => not exclusions.any(exclusion => exclusion.covers(values)))
}

fn Exclusion.covers(self, values: [Text]) -> Bool {
  @choices.all(choice => values.get(choice.axis) == choice.value)
}

// Returns whether this is the last of the axes that it names.
fn Exclusion.ends_at(self, axis: Size) -> Bool {
  @choices.any(choice => choice.axis == axis) and @choices.all(choice => choice.axis <= axis)
}

// Returns each of the beginnings with each of the axis's values after it.
fn extended(beginnings: [Combination], axis: [Text]) -> Set<Combination> {
  claim every values: Combination { result.has(values) == is_extension(values, beginnings, axis) }

  var longer = Set<Combination>()
  for done, beginning in beginnings {
    for used, value in axis {
      invariant every values: Combination {
        longer.has(values)
          == (is_extension(values, beginnings[..done], axis)
            or is_extension(values, [beginning], axis[..used]))
      }

      longer.add((copy beginning) + [value])
    }
  }

  longer
}

spec fn is_extension(values: [Text], beginnings: [Combination], axis: [Text]) -> Bool {
  values.size > 0
    and axis.has(values[values.size - 1])
    and beginnings.has(values[..values.size - 1])
}

test "combinations come in the order written, once each, without those excluded" {
  axes: List<List<Text>> = [["linux", "mac", "linux"], ["x64", "arm"]]
  mac = Choice { axis: 0, value: "mac" }
  x64 = Choice { axis: 1, value: "x64" }
  expect expand(axes, []).map(values => values.join("/"))
    == ["linux/x64", "linux/arm", "mac/x64", "mac/arm"]
  expect expand(axes, [Exclusion { choices: [mac, x64] }]).map(values => values.join("/"))
    == ["linux/x64", "linux/arm", "mac/arm"]
  expect expand(axes, [Exclusion { choices: [mac] }, Exclusion { choices: [x64] }])
      .map(values => values.join("/"))
    == ["linux/arm"]
  expect expand([], []).size == 1
}
