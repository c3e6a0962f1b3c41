// Turns a block's `matrix` and `exclude` lines into the platforms that it runs on.
import ./matrix { Choice, Exclusion }
import ./source { Block, Exclude }
import ./variables { Variables }
import ./words { Mistake }

// A value for each of a job's axes. A job with no matrix has one platform, which is empty.
pub type Platform = Variables

pub fn of(block: Block) -> List<Platform> {
  // A later line for an axis replaces one from a template.
  var axes = Map<Text, List<Text>>()
  for axis in block.axes { axes[axis.name] = axis.values }

  names = axes.keys()
  exclusions = block.excludes.map(exclude => to_exclusion(exclude, block, names))
  combinations = matrix.expand(axes.values(), exclusions)
  if combinations.is_empty() {
    fail Mistake { line: block.line, message: "every combination of {block.name} is excluded" }
  }

  combinations.map(values => {
    var platform = Platform()
    for at, name in names { platform[name] = values[at] }
    platform
  })
}

// A misspelled exclusion would quietly exclude nothing, so its axes and values have to be known.
// A replaced axis's values still count, since a template's exclusion may name them.
fn to_exclusion(exclude: Exclude, block: Block, axis_names: [Text]) -> Exclusion {
  var choices = List<Choice>()
  for name, value in exclude.choices {
    axis = axis_names.find(name)
      else fail Mistake { line: exclude.line, message: "{block.name} has no axis named {name}" }
    if not block.axes.any(written => written.name == name and written.values.has(value)) {
      fail Mistake { line: exclude.line, message: "{block.name} has no {name} named {value}" }
    }

    choices.push(Choice { axis, value })
  }

  Exclusion { choices }
}

// Returns a name such as build[os=linux,arch=x64]. Values are quoted as they are in a file, or one
// with a comma in it could give two combinations the same name.
pub fn job_name(block_name: Str, platform: Platform) -> Text {
  if platform.is_empty() { return block_name }
  "{block_name}[{platform.map((axis, value) => "{axis}={words.as_written(value)}").join(",")}]"
}
