// Random pipelines, and how to write them as files. Nothing here uses the program's own types.
import random { Rng }

// There are few of each, so that they often meet.
const trigger_names: List<Text> = ["push", "nightly", "release"]
pub const variable_names: List<Text> = ["branch", "tag", "actor"]
const axis_names: List<Text> = ["os", "arch", "lang", "mode"]
const values: List<Text> = ["x", "y", "xy"]

// These all mean the folder that the job starts in.
const same_folder: List<Text> = ["", "", "./", ".//", "dist/../"]

// Some of these hold others, and some only begin alike.
const paths: List<Text> = [
  "app", "app/log", "app/log/app", "app/app", "apps", "log", "../app", "../app/log", "/app",
  "/app/log",
]

// These are refused unless something is added to them, so they're drawn less often.
const wide_paths: List<Text> = ["", ".", "..", "../..", "/"]

// Some of these match those paths, some match what they hold, and some match neither.
const patterns: List<Text> = [
  "*", "app*", "???", "app/*", "*/app", "a*/l?g/*", "app-?", "*-x*", "../*", "/*", ".?", "*.xml",
]

pub data Axis { name: Text, values: List<Text> }

// In a mention, the value may be a variable in braces.
pub data Setting { name: Text, value: Text }

pub data Event { name: Text, settings: List<Setting> }

pub type Test =
  | equals(Setting)
  | differs(Setting)
  | starts_with(Setting)
  | has_one_character(variable: Text)
  | negated(Test)
  | both(Test, Test)
  | either(Test, Test)

pub data Mention { keyword: Text, job: Text, choices: List<Setting> }
pub data FileLine { keyword: Text, name: Text }

// A job or a template.
pub data Sketch {
  name: Text,
  is_job: Bool,
  parents: List<Text> = [],
  axes: List<Axis> = [],
  exclusions: List<List<Setting>> = [],
  conditions: List<Test> = [],
  mentions: List<Mention> = [],
  files: List<FileLine> = [],
}

pub data Sample { events: List<Event>, repository: List<Text>, blocks: List<Sketch> }

// Returns the jobs, each with the lines of its templates.
pub fn Sample.jobs(self) -> List<Sketch> { jobs_among(@blocks) }

fn jobs_among(blocks: [Sketch]) -> List<Sketch> {
  blocks.filter(block => block.is_job).map(job => flattened(job, blocks))
}

fn flattened(sketch: Sketch, blocks: [Sketch]) -> Sketch {
  parts = lineage(sketch, blocks)
  var axes = List<Axis>()
  for axis in parts.flat_map(part => part.axes) {
    if axes.find_where(it => it.name == axis.name) is some(at) {
      axes[at] = axis
    } else {
      axes.push(axis)
    }
  }

  Sketch {
    name: sketch.name,
    is_job: sketch.is_job,
    axes,
    exclusions: parts.flat_map(part => part.exclusions),
    conditions: parts.flat_map(part => part.conditions),
    mentions: parts.flat_map(part => part.mentions),
    files: parts.flat_map(part => part.files),
  }
}

// Follows every route to every template, and keeps the first visit to each.
fn lineage(sketch: Sketch, blocks: [Sketch]) -> List<Sketch> {
  var parts = List<Sketch>()
  for name in sketch.parents {
    parent = blocks.first_where(block => block.name == name) else panic("a parent is written first")
    for part in lineage(parent, blocks) { parts.push_unique(part) }
  }

  parts + [sketch]
}

pub fn random_sample(edit rng: Rng) -> Sample {
  events = trigger_names.map(name => {
    settings = pick_several(edit rng, variable_names, rng.below(4))
      .map(variable => Setting { name: variable, value: pick(edit rng, values) })
    Event { name, settings }
  })

  variables =
    variable_names.filter(name => events.any(event => event.settings.any(it => it.name == name)))
  var repository = pick_several(edit rng, paths, pick<Size>(edit rng, [0, 0, 1, 2, 4]))
  if one_in(edit rng, 50) { repository.push(pick(edit rng, wide_paths)) }
  var blocks = random_blocks(edit rng, variables + ["trigger"])
  for at in 0..blocks.size {
    optional = random_optional_inputs(edit rng, flattened(blocks[at], blocks))
    blocks[at].files += optional
  }

  Sample { events, repository, blocks }
}

// A block only extends earlier templates, and only uses the axes that it has.
fn random_blocks(edit rng: Rng, trigger_variables: List<Text>) -> List<Sketch> {
  names = List.filled_by(1 + rng.below(7), at => "j{at}")
  var blocks = List<Sketch>()
  for job in names {
    for name in List.filled_by(rng.below(3), at => "{job}-template{at}") + [job] {
      templates = blocks.filter(block => not block.is_job).map(block => block.name)
      var sketch = Sketch {
        name,
        is_job: name == job,
        parents: pick_several(edit rng, templates, pick<Size>(edit rng, [0, 0, 0, 1, 1, 2, 3])),
        axes: random_axes(edit rng),
      }

      axes = flattened(sketch, blocks).axes
      variables = trigger_variables + axes.map(axis => axis.name)
      sketch.exclusions = random_exclusions(edit rng, axes)
      known = blocks.flat_map(block => block.axes) + sketch.axes
      sketch.conditions = random_conditions(edit rng, variables, known)
      sketch.mentions = random_mentions(edit rng, axes, jobs_among(blocks), names)
      sketch.files = random_files(edit rng, variables)
      blocks.push(sketch)
    }
  }

  blocks
}

fn one_in(edit rng: Rng, count: Size) -> Bool { rng.below(count) == 0 }

fn pick<T: Copy>(edit rng: Rng, choices: [T]) -> T { choices[rng.below(choices.size)] }

// Returns this many of the choices, or all that there are, in any order.
fn pick_several<T: Copy>(edit rng: Rng, choices: [T], count: Size) -> List<T> {
  var shuffled = copy choices
  rng.shuffle(edit shuffled)
  shuffled.truncate(count)
  shuffled
}

// An axis may list a value twice.
fn random_axes(edit rng: Rng) -> List<Axis> {
  count = pick<Size>(edit rng, [0, 0, 0, 0, 1, 1, 2, 2, 3, 4])
  pick_several(edit rng, axis_names, count).map(name => {
    var listed = pick_several(edit rng, values, pick<Size>(edit rng, [1, 2, 2, 2, 3]))
    if one_in(edit rng, 8) { listed.push(pick(edit rng, listed)) }
    Axis { name, values: listed }
  })
}

// Returns a value for each of some of the axes, in any order.
fn random_settings(edit rng: Rng, axes: [Axis]) -> List<Setting> {
  pick_several(edit rng, axes, rng.below(5))
    .map(axis => Setting { name: axis.name, value: pick(edit rng, axis.values) })
}

// None of these covers the first combination, so a matrix is seldom left empty.
fn random_exclusions(edit rng: Rng, axes: [Axis]) -> List<List<Setting>> {
  first = axes.map(axis => Setting { name: axis.name, value: axis.values[0] })
  List
    .filled_by(rng.below(2 * axes.size + 1), _ => random_settings(edit rng, axes))
    .filter(settings => not settings.all(setting => first.has(setting)))
    .filter(settings => settings.size >= 2 or one_in(edit rng, 4))
}

fn random_conditions(edit rng: Rng, variables: [Text], known: [Axis]) -> List<Test> {
  count = pick<Size>(edit rng, [0, 0, 0, 0, 1, 1, 2, 3, 5])
  List.filled_by(count, _ => random_test(edit rng, variables, known, depth: 3))
}

// Most of these hold, or few jobs with several would run.
fn random_test(edit rng: Rng, variables: [Text], known: [Axis], depth: Int) -> Test {
  name = pick(edit rng, variables)
  value = pick(edit rng, if name == "trigger" { trigger_names } else { values + [""] })

  // An axis is mostly compared to a value that it has somewhere, or most samples would be refused.
  given = known.filter(axis => axis.name == name).flat_map(axis => axis.values)
  exact = if given.is_empty() or one_in(edit rng, 10) { value } else { pick(edit rng, given) }
  inner = depth - 1
  match rng.below(if depth > 0 { 12 } else { 7 }) {
    0 => :equals(Setting { name, value: exact })
    1 => :starts_with(Setting { name, value })
    2 => :has_one_character(name)
    7 => :negated(random_test(edit rng, variables, known, inner))
    8 => :both(
      random_test(edit rng, variables, known, inner),
      random_test(edit rng, variables, known, inner),
    )
    9..=11 => :either(
      random_test(edit rng, variables, known, inner),
      random_test(edit rng, variables, known, inner),
    )
    else => :differs(Setting { name, value: exact })
  }
}

// A job only waits for earlier ones, so there's no circle. Its tests can come after it.
fn random_mentions(edit rng: Rng, axes: [Axis], earlier: [Sketch], names: [Text]) -> List<Mention> {
  var mentions = List<Mention>()
  if one_in(edit rng, 5) {
    mentions.push(Mention { keyword: "tested-by", job: pick(edit rng, names), choices: [] })
  }

  if earlier.is_empty() { return mentions }
  for _ in 0..rng.below(6) {
    other = pick(edit rng, earlier)
    var choices = if one_in(edit rng, 3) { random_settings(edit rng, other.axes) } else { [] }
    for edit choice in choices {
      offered = other.axes.first_where(axis => axis.name == choice.name) else continue
      own = axes.filter(axis => axis.values.all(value => offered.values.has(value)))
      if not own.is_empty() and one_in(edit rng, 2) {
        choice.value = "\{{pick(edit rng, own).name}}"
      }
    }

    keyword = pick<Text>(edit rng, ["needs", "after", "after", "tested-by"])
    mentions.push(Mention { keyword, job: other.name, choices })
  }

  mentions
}

fn random_files(edit rng: Rng, variables: [Text]) -> List<FileLine> {
  List.filled_by(rng.below(6), _ => {
    count = pick<Size>(edit rng, [0, 0, 0, 1, 1, 2, 3])
    endings = pick_several(edit rng, variables, count).map(name => "-\{{name}}")
    keyword = pick<Text>(edit rng, ["input", "input", "output", "output", "modifies"])
    path = if keyword == "input" and one_in(edit rng, 4) {
      pick(edit rng, patterns)
    } else if one_in(edit rng, 30) {
      ending = if one_in(edit rng, 8) { "" } else { "\{{pick(edit rng, variables)}}" }
      pick(edit rng, wide_paths) + ending
    } else if one_in(edit rng, 2) {
      pick(edit rng, paths)
    } else {
      pick<Text>(edit rng, ["app", "log"])
    }

    FileLine { keyword, name: path + endings.join("") }
  })
}

// Many of these repeat a name that the block or one of its templates already has.
fn random_optional_inputs(edit rng: Rng, block: Sketch) -> List<FileLine> {
  List.filled_by(rng.below(3), _ => {
    name = if not block.files.is_empty() and one_in(edit rng, 2) {
      pick(edit rng, block.files).name
    } else if one_in(edit rng, 240) {
      pick(edit rng, wide_paths)
    } else {
      pick(edit rng, paths + patterns)
    }

    FileLine { keyword: "optional-input", name }
  })
}

// A few jobs that hand files over in two folders. Many are skipped, and a step of a name is often a
// variable, so one file has several spellings and one spelling is several files.
pub fn random_handover(edit rng: Rng) -> Sample {
  var events = trigger_names.map(name => Event { name, settings: [] })
  for name in ["branch", "tag"] {
    for at in pick_several<Size>(edit rng, [0, 1, 2], 1 + rng.below(3)) {
      events[at].settings.push(Setting { name, value: pick<Text>(edit rng, ["x", "y", ""]) })
    }
  }

  var blocks = List<Sketch>()
  for at in 0..2 + rng.below(4) { blocks.push(random_handover_job(edit rng, "j{at}", blocks)) }
  repository = List.filled_by(rng.below(3), _ => random_path(edit rng, ["x", "y"]))
  Sample { events, repository, blocks }
}

fn random_handover_job(edit rng: Rng, name: Text, earlier: [Sketch]) -> Sketch {
  var job = Sketch { name, is_job: true }
  var steps: List<Text> = ["x", "y", "\{branch}", "\{tag}"]
  if one_in(edit rng, 4) {
    job.axes.push(Axis { name: "os", values: pick_several<Text>(edit rng, ["x", "y", ""], 2) })
    steps.push("\{os}")
    if one_in(edit rng, 2) { job.conditions.push(:has_one_character("os")) }
  }

  for skipping in pick_several(edit rng, trigger_names, pick<Size>(edit rng, [0, 0, 1, 1, 2, 3])) {
    job.conditions.push(:differs(Setting { name: "trigger", value: skipping }))
  }

  for other in pick_several(edit rng, earlier, rng.below(5)) {
    keyword = pick<Text>(edit rng, ["needs", "after", "after", "after"])
    job.mentions.push(Mention { keyword, job: other.name, choices: [] })
  }

  for _ in 0..1 + rng.below(5) {
    keyword =
      pick<Text>(edit rng, ["input", "input", "optional-input", "output", "output", "modifies"])
    path = random_path(edit rng, if keyword.ends_with("input") { steps + ["*"] } else { steps })
    job.files.push(FileLine { keyword, name: path })
  }

  job
}

fn random_path(edit rng: Rng, steps: [Text]) -> Text {
  var path = pick<Text>(edit rng, ["app", "app", "log"])
  for _ in 0..rng.below(3) { path.add("/{pick(edit rng, steps)}") }
  path
}

// Writes the blocks in any order, and their lines too, where that doesn't change the meaning.
pub fn Sample.written(self, edit rng: Rng) -> Text {
  var blocks = @events.map(event => "trigger {event.name} {joined(event.settings, " ")}")
  for names in @repository.chunks(2) {
    blocks.push("repository {names.map(name => respelled(edit rng, name)).join(" ")}")
  }

  for sketch in @blocks {
    var lines = sketch.unordered_lines(edit rng)
    rng.shuffle(edit lines)
    for axis in sketch.axes {
      lines.push("matrix {axis.name} = {axis.values.map(value => quoted(value)).join(" ")}")
    }

    if not sketch.parents.is_empty() {
      separator = pick<Text>(edit rng, [" ", "\nextends "])
      lines.insert(rng.below(lines.size + 1), "extends {sketch.parents.join(separator)}")
    }

    heading = "{if sketch.is_job { "job" } else { "template" }} {sketch.name}"
    blocks.push(([heading] + lines).join("\n"))
  }

  rng.shuffle(edit blocks)
  blocks.join("\n")
}

fn Sketch.unordered_lines(self, edit rng: Rng) -> List<Text> {
  var lines = @exclusions.map(settings => "exclude {joined(settings, " ")}")
  lines += @conditions.map(condition => "when {condition.written()}")
  var items = @files.map(file => (file.keyword, respelled(edit rng, file.name)))
  for mention in @mentions {
    choices = if mention.choices.is_empty() { "" } else { "[{joined(mention.choices, ", ")}]" }
    items.push((mention.keyword, mention.job + choices))
  }

  // Items with the same keyword may share a line.
  for keyword, group in items.group_by(item => item.0) {
    separator = pick<Text>(edit rng, [" ", "\n{keyword} "])
    lines.push("{keyword} {group.map(item => item.1).join(separator)}")
  }

  lines
}

fn respelled(edit rng: Rng, name: Str) -> Text {
  start = if name.starts_with("/") { "" } else { pick(edit rng, same_folder) }
  ending = if one_in(edit rng, 4) { "/" } else { "" }
  spelled = start + name + ending
  if spelled.is_empty() { "''" } else { spelled }
}

// Only writes the parentheses that are needed.
fn Test.written(self) -> Text {
  match self {
    :equals(it) => "{it.name} == '{it.value}'"
    :differs(it) => "{it.name}!=\"{it.value}\""
    :starts_with(it) => "{it.name} matches {it.value}*"
    :has_one_character(name) => "{name} matches ?"
    :negated(inner) => "not {inner.enclosed_if(inner is :both(_, _) | :either(_, _))}"
    :both(a, b) => "{a.enclosed_if(a is :either(_, _))} and {b.enclosed_if(b is :either(_, _))}"
    :either(a, b) => "{a.written()} or {b.written()}"
  }
}

fn Test.enclosed_if(self, is_needed: Bool) -> Text {
  if is_needed { "({@written()})" } else { @written() }
}

pub fn joined(settings: [Setting], separator: Str) -> Text {
  settings.map(setting => "{setting.name}={quoted(setting.value)}").join(separator)
}

fn quoted(value: Str) -> Text {
  if value.is_empty() { `""` } else { value }
}
