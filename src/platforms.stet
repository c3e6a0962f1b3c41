// Turns a block's `matrix` and `exclude` lines into the platforms that it runs on.
part proofs/platforms

import ./axis_values
import ./matrix { Choice, Combination, Exclusion }
import ./matrix_size
import ./source { Axis, Block, Exclude }
import ./variables { Variables }
import ./words { Mistake }

const max_combinations = 250_000

// A value for each of a job's axes. A job with no matrix has one platform, which is empty.
pub type Platform = Variables

// A block runs on each platform that has one of the values of each of its axes, and nothing else,
// unless the platform has all the values on one of its `exclude` lines.
pub spec fn runs_on(block: Block, platform: Platform) -> Bool {
  is_in_matrix(platform, block.axes)
    and not any exclude in block.excludes { covers(exclude, platform) }
}

spec fn is_in_matrix(platform: Platform, axes: [Axis]) -> Bool {
  every axis in axes { platform.has(axis.name) } and every name, value in platform {
    values_of(axes, name) is some(values) and values.has(value)
  }
}

// A later line for an axis replaces one from a template.
spec fn values_of(axes: [Axis], name: Text) -> List<Text>? {
  claim (result is not none) == any axis in axes { axis.name == name }

  last = axes.last() else return none
  if last.name == name { last.values } else { values_of(axes[..axes.size - 1], name) }
}

spec fn covers(exclude: Exclude, platform: Platform) -> Bool {
  every name, value in exclude.choices { platform.get(name) == value }
}

// A misspelled exclusion would quietly exclude nothing, so its axes and values have to be known.
// A replaced axis's values still count, since a template's exclusion may name them.
spec fn is_known(exclude: Exclude, axes: [Axis]) -> Bool {
  every name, value in exclude.choices {
    any axis in axes { axis.name == name and axis.values.has(value) }
  }
}

// These are the platforms that the block runs on, each once.
pub spec fn are_all_of(platforms: [Platform], block: Block) -> Bool {
  every platform in platforms { runs_on(block, platform) }
    and every platform: Platform {
      if runs_on(block, platform) {
        any listed in platforms { listed == platform }
      }
    }
    and every i in 0..platforms.size {
      every j in 0..i { platforms[i] != platforms[j] }
    }
}

pub fn of(block: Block) -> List<Platform> {
  claim if succeeds { are_all_of(result, block) }
  claim succeeds
    == (every exclude in block.excludes { is_known(exclude, block.axes) }
      and any platform: Platform { runs_on(block, platform) })

  check_excludes(block)

  found = expand(block)
  if found.is_empty() {
    fail Mistake { line: block.line, message: "every combination of {block.name} is excluded" }
  }

  found
}

// Refuses a block whose matrix would be too large for `of` to build.
pub fn check_size(block: Block) {
  axes = latest_axes(block.axes)
  exclusions = to_exclusions(block.excludes, axes)
  distinct = axes.map((_, values) => Set.of(values))
  if matrix_size.stays_within(max_combinations, distinct, exclusions) { return }

  // A misspelled exclusion may be the cause.
  check_excludes(block)
  limit = "the limit of {max_combinations.with_commas()} combinations"
  fail Mistake { line: block.line, message: "the matrix of {block.name} grows past {limit}" }
}

fn check_excludes(block: Block) {
  claim succeeds == every exclude in block.excludes { is_known(exclude, block.axes) }

  known = axis_values.in_block(block)
  for exclude in block.excludes {
    for name, value in exclude.choices {
      if known.has((name, value)) { continue }
      unknown = if block.has_axis(name) { "{name} named {value}" } else { "axis named {name}" }
      fail Mistake { line: exclude.line, message: "{block.name} has no {unknown}" }
    }
  }
}

fn expand(block: Block) -> List<Platform> {
  claim are_all_of(result, block)

  axes = latest_axes(block.axes)
  names = axes.keys()
  exclusions = to_exclusions(block.excludes, axes)
  combinations = matrix.expand(axes.values(), exclusions)
  found = combinations.map(values => to_platform(names, values))
  proof expansion_is_exact(block, axes, exclusions, combinations, found)
  found
}

fn latest_axes(lines: [Axis]) -> Map<Text, List<Text>> {
  claim every name: Text { result.get(name) == values_of(lines, name) }

  var axes = Map<Text, List<Text>>()
  for axis in lines { axes[axis.name] = axis.values }

  axes
}

fn to_platform(names: [Text], values: [Text]) -> Platform {
  proved require names.size == values.size and names.all_distinct(name => name)
  claim pairs_up(result, names, values)

  var platform = Platform()
  for at, name in names {
    invariant pairs_up(platform, names[..at], values[..at])

    platform[name] = values[at]
  }

  platform
}

// Leaves out a line that names an unknown axis, which excludes nothing. `check_excludes` refuses
// it.
fn to_exclusions(excludes: [Exclude], axes: Map<Text, List<Text>>) -> List<Exclusion> {
  claim stand_for(result, excludes, axes.keys())

  excludes.filter_map(exclude => to_exclusion(exclude, axes))
}

fn to_exclusion(exclude: Exclude, axes: Map<Text, List<Text>>) -> Exclusion? {
  claim (result is not none) == every name, _ in exclude.choices { axes.has(name) }
  claim if result is some(exclusion) { stands_for(exclusion, exclude, axes.keys()) }

  var choices = List<Choice>()
  for name, value in exclude.choices {
    choices.push(Choice { axis: try axes.position(name), value })
  }

  Exclusion { choices }
}

// Returns a name such as build[os=linux,arch=x64]. Values are quoted as they are in a file, or one
// with a comma in it could give two combinations the same name.
pub fn job_name(block_name: Str, platform: Platform) -> Text {
  if platform.is_empty() { return block_name }
  "{block_name}[{platform.map((axis, value) => "{axis}={words.as_written(value)}").join(",")}]"
}
