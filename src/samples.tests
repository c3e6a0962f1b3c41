// Random pipelines, and how to write them as files. Nothing here uses the program's own types.
import random { Rng }

pub const triggers: List<Text> = ["push", "nightly", "tag"]

// There are few of each, so that they often meet.
const axis_names: List<Text> = ["os", "arch", "lang", "mode"]
const values: List<Text> = ["x", "y", "xy"]

pub data Axis { name: Text, values: List<Text> }

// In a mention, the value may be a variable in braces.
pub data Setting { name: Text, value: Text }

pub data Mention { keyword: Text, job: Text, choices: List<Setting> }
pub data FileLine { keyword: Text, name: Text }

pub data Sketch {
  name: Text,
  axes: List<Axis> = [],
  exclusions: List<List<Setting>> = [],
  skipped_on: Text? = none,
  spared: Setting? = none,
  mentions: List<Mention> = [],
  files: List<FileLine> = [],
}

pub fn random_sketches(edit rng: Rng) -> List<Sketch> {
  names = List.filled_by(1 + rng.below(7), at => "j{at}")
  var sketches = List<Sketch>()
  for name in names {
    axes = random_axes(edit rng)
    sketch = Sketch {
      name,
      axes,
      exclusions: random_exclusions(edit rng, axes),
      skipped_on: if one_in(edit rng, 2) { pick(edit rng, triggers) } else { none },
      spared: random_settings(edit rng, axes).first(),
      mentions: random_mentions(edit rng, axes, sketches, names),
      files: random_files(edit rng, axes),
    }

    sketches.push(sketch)
  }

  sketches
}

fn one_in(edit rng: Rng, count: Size) -> Bool { rng.below(count) == 0 }

fn pick<T: Copy>(edit rng: Rng, choices: [T]) -> T { choices[rng.below(choices.size)] }

// Returns this many of the choices, or all that there are, in any order.
fn pick_several<T: Copy>(edit rng: Rng, choices: [T], count: Size) -> List<T> {
  var shuffled = copy choices
  rng.shuffle(edit shuffled)
  shuffled.truncate(count)
  shuffled
}

// An axis may list a value twice.
fn random_axes(edit rng: Rng) -> List<Axis> {
  count = pick<Size>(edit rng, [0, 0, 0, 0, 1, 1, 2, 2, 3, 4])
  pick_several(edit rng, axis_names, count).map(name => {
    var listed = pick_several(edit rng, values, pick<Size>(edit rng, [1, 2, 2, 2, 3]))
    if one_in(edit rng, 8) { listed.push(pick(edit rng, listed)) }
    Axis { name, values: listed }
  })
}

// Returns a value for each of some of the axes, in any order.
fn random_settings(edit rng: Rng, axes: [Axis]) -> List<Setting> {
  pick_several(edit rng, axes, rng.below(5))
    .map(axis => Setting { name: axis.name, value: pick(edit rng, axis.values) })
}

fn random_exclusions(edit rng: Rng, axes: [Axis]) -> List<List<Setting>> {
  List
    .filled_by(rng.below(2 * axes.size + 1), _ => random_settings(edit rng, axes))
    .filter(settings => settings.size >= 2 or (settings.size == 1 and one_in(edit rng, 4)))
}

// A job only waits for earlier ones, so there's no circle. Its tests can come after it.
fn random_mentions(edit rng: Rng, axes: [Axis], earlier: [Sketch], names: [Text]) -> List<Mention> {
  var mentions = List<Mention>()
  if one_in(edit rng, 5) {
    mentions.push(Mention { keyword: "tested-by", job: pick(edit rng, names), choices: [] })
  }

  if earlier.is_empty() { return mentions }
  for _ in 0..rng.below(6) {
    other = pick(edit rng, earlier)
    var choices = if one_in(edit rng, 2) { random_settings(edit rng, other.axes) } else { [] }
    for edit choice in choices {
      offered = other.axes.first_where(axis => axis.name == choice.name) else continue
      own = axes.filter(axis => axis.values.all(value => offered.values.has(value)))
      if not own.is_empty() and one_in(edit rng, 2) {
        choice.value = "\{{pick(edit rng, own).name}}"
      }
    }

    keyword = pick<Text>(edit rng, ["needs", "after", "after", "tested-by"])
    mentions.push(Mention { keyword, job: other.name, choices })
  }

  mentions
}

fn random_files(edit rng: Rng, axes: [Axis]) -> List<FileLine> {
  List.filled_by(rng.below(6), _ => {
    variables = pick_several(edit rng, axes, rng.below(4)).map(axis => "-\{{axis.name}}")
    FileLine {
      keyword: pick<Text>(edit rng, ["input", "output"]),
      name: pick<Text>(edit rng, ["app", "log"]) + variables.join(""),
    }
  })
}

// Writes the jobs in any order, and moves some of each one's lines into a template.
pub fn written(sketches: [Sketch], edit rng: Rng) -> Text {
  var blocks = triggers.map(name => "trigger {name}")
  for sketch in sketches {
    var job = "job {sketch.name}\nextends {sketch.name}", template = "template {sketch.name}"
    for axis in sketch.axes {
      template.add("\nmatrix {axis.name} = {axis.values.join(" ")}")
    }

    for line in sketch.lines() {
      if one_in(edit rng, 2) { job.add("\n{line}") } else { template.add("\n{line}") }
    }

    blocks += [job, template]
  }

  rng.shuffle(edit blocks)
  blocks.join("\n")
}

fn Sketch.lines(self) -> List<Text> {
  var lines = @exclusions.map(settings => "exclude {joined(settings, " ")}")
  if @skipped_on is some(name) {
    exception = if @spared is some(it) { " or {it.name} == {it.value}" } else { "" }
    lines.push("when trigger != {name}{exception}")
  }

  for mention in @mentions {
    choices = if mention.choices.is_empty() { "" } else { "[{joined(mention.choices, ", ")}]" }
    lines.push("{mention.keyword} {mention.job}{choices}")
  }

  lines + @files.map(file => "{file.keyword} {file.name}")
}

pub fn joined(settings: [Setting], separator: Str) -> Text {
  settings.map(setting => "{setting.name}={setting.value}").join(separator)
}
