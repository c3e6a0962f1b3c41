// `matrix.expand` knows axes by position, and a block knows them by name. These lemmas carry its
// claims from one to the other.
part of platforms

spec fn pairs_up(platform: Platform, names: [Text], values: [Text]) -> Bool {
  names.size == values.size
    and every at, name in names { platform.get(name) == values[at] }
    and every name, _ in platform { names.has(name) }
}

spec fn stands_for(exclusion: Exclusion, exclude: Exclude, axis_names: [Text]) -> Bool {
  exclusion.choices.size == exclude.choices.size and every at, choice in exclusion.choices {
    choice.axis < axis_names.size
      and axis_names[choice.axis] == exclude.choices.entry_list()[at].key
      and choice.value == exclude.choices.entry_list()[at].value
  }
}

spec fn stand_for(exclusions: [Exclusion], excludes: [Exclude], axis_names: [Text]) -> Bool {
  every exclusion in exclusions {
    any exclude in excludes { stands_for(exclusion, exclude, axis_names) }
  }
    and every exclude in excludes {
      if every name, _ in exclude.choices { axis_names.has(name) } {
        any exclusion in exclusions { stands_for(exclusion, exclude, axis_names) }
      }
    }
}

proof fn expansion_is_exact(
  block: Block,
  axes: Map<Text, List<Text>>,
  exclusions: [Exclusion],
  combinations: [Combination],
  found: [Platform],
) {
  require every name: Text { axes.get(name) == values_of(block.axes, name) }
  require stand_for(exclusions, block.excludes, axes.keys()), found.size == combinations.size
  require every values: Combination {
    combinations.has(values)
      == (matrix.is_combination(values, axes.values())
        and not matrix.is_excluded(values, exclusions))
  }

  require combinations.all_distinct(values => values)
  require every at, platform in found { pairs_up(platform, axes.keys(), combinations[at]) }
  claim are_all_of(found, block)

  spec names = axes.keys()
  prove every i in 0..found.size { runs_on(block, found[i]) } by {
    means_the_same(block, axes, exclusions, found[i], combinations[i])
  }

  prove every platform: Platform {
    if runs_on(block, platform) {
      any listed in found { listed == platform }
    }
  } by {
    spec values = names.map(name => platform.get(name) else "")
    means_the_same(block, axes, exclusions, platform, values)
  }

  prove every i in 0..found.size {
    every j in 0..i { found[i] != found[j] }
  } by {
    pairing_is_one_to_one(found[i], found[j], names, combinations[i], combinations[j])
  }
}

proof fn pairing_is_one_to_one(
  a: Platform,
  b: Platform,
  names: [Text],
  of_a: [Text],
  of_b: [Text],
) {
  require pairs_up(a, names, of_a), pairs_up(b, names, of_b)
  claim (a == b) == (of_a == of_b)
}

proof fn means_the_same(
  block: Block,
  axes: Map<Text, List<Text>>,
  exclusions: [Exclusion],
  platform: Platform,
  values: [Text],
) {
  require every name: Text { axes.get(name) == values_of(block.axes, name) }
  require stand_for(exclusions, block.excludes, axes.keys())
  require pairs_up(platform, axes.keys(), values)
  claim is_in_matrix(platform, block.axes) == matrix.is_combination(values, axes.values())
  claim matrix.is_excluded(values, exclusions)
    == any exclude in block.excludes { covers(exclude, platform) }
}
