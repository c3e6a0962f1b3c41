// Compares reports on random pipelines with a slow model of the rules in README.md and NOTES.md.
// The model follows no chains of waits. It plays a run with one job held back, and sees which
// others start.
import glob
import random { Rng }
import ./samples { Event, Mention, Sample, Setting, Sketch, Test, joined }
import ./words { Mistake }

data ModelJob { name: Text, sketch: Sketch, platform: List<Setting> }

fn model_jobs(sketch: Sketch) -> List<ModelJob> {
  var platforms: List<List<Setting>> = [[]]
  for axis in sketch.axes {
    var longer = List<List<Setting>>()
    for platform in platforms {
      for value in axis.values {
        longer.push_unique(platform + [Setting { name: axis.name, value }])
      }
    }

    platforms = longer
  }

  platforms
    .filter(platform => not sketch.exclusions.any(all => all.all(one => platform.has(one))))
    .map(platform => {
      name = if platform.is_empty() {
        sketch.name
      } else {
        "{sketch.name}[{joined(platform, ",")}]"
      }

      ModelJob { name, sketch, platform }
    })
}

fn looked_up(name: Str, settings: [Setting]) -> Text {
  settings.first_where(setting => setting.name == name)?.value else ""
}

fn filled(text: Str, settings: [Setting]) -> Text {
  (before, rest) = text.cut('{')
  (name, after) = (rest else return text).cut('}')
  before + looked_up(name, settings) + filled(after else "", settings)
}

fn passes(condition: Test, settings: [Setting]) -> Bool {
  match condition {
    :equals(it) => looked_up(it.name, settings) == it.value
    :differs(it) => looked_up(it.name, settings) != it.value
    :starts_with(it) => looked_up(it.name, settings).starts_with(it.value)
    :has_one_character(name) => looked_up(name, settings).size == 1
    :negated(inner) => not passes(inner, settings)
    :both(a, b) => passes(a, settings) and passes(b, settings)
    :either(a, b) => passes(a, settings) or passes(b, settings)
  }
}

fn ModelJob.means(self, mention: Mention, other: ModelJob) -> Bool {
  mention.job == other.sketch.name and mention.choices.all(choice => other.platform.has(Setting {
    ..choice,
    value: filled(choice.value, @platform),
  }))
}

// Returns what a condition compares by `==` or `!=`.
fn compared(condition: Test) -> List<Setting> {
  match condition {
    :equals(it) | :differs(it) => [it]
    :starts_with(_) | :has_one_character(_) => []
    :negated(inner) => compared(inner)
    :both(a, b) | :either(a, b) => compared(a) + compared(b)
  }
}

fn misspells_platform(job: Sketch, sample: Sample) -> Bool {
  lines = sample.blocks.flat_map(block => block.axes)
  job.conditions.flat_map(compared).any(
    it => job.axes.any(axis => axis.name == it.name)
      and not lines.any(axis => axis.name == it.name and axis.values.has(it.value))
  )
}

fn is_refused(sample: Sample, jobs: [ModelJob]) -> Bool {
  sample.jobs().any(sketch => model_jobs(sketch).is_empty() or misspells_platform(sketch, sample))
    or jobs.any(job => job.sketch.mentions.any(it => not jobs.any(other => job.means(it, other))))
    or has_wide_name(sample, jobs)
}

// A name with a variable isn't wide as it's written, since it has braces.
fn has_wide_name(sample: Sample, jobs: [ModelJob]) -> Bool {
  sample.repository.any(name => is_wide(name))
    or sample.blocks.any(block => block.files.any(file => is_wide(file.name)))
    or sample.events.any(event => jobs.any(job => {
      task = job.task([], event, [])
      names = task.inputs + task.optional + task.outputs + task.modified
      task.is_wanted and names.any(name => is_wide(name))
    }))
}

fn is_wide(name: Str) -> Bool {
  name is "" | "." | "/" or name.split('/').all(step => step == "..")
}

// A job under one trigger.
data ModelTask {
  name: Text,
  is_wanted: Bool,
  needs: List<Text>,
  after: List<Text>,
  tests: List<Text>,
  inputs: List<Text>,
  optional: List<Text>,
  outputs: List<Text>,
  modified: List<Text>,
  usual_outputs: List<Text>,      // Under each trigger that doesn't skip it.
  full_outputs: List<Text>,       // Those that use no trigger variable that's empty here.
  incomplete_inputs: List<Text>,  // The required names that are spelled with such a variable.
}

fn ModelJob.settings(self, event: Event) -> List<Setting> {
  @platform + event.settings + [Setting { name: "trigger", value: event.name }]
}

fn ModelJob.is_wanted(self, event: Event) -> Bool {
  @sketch.conditions.all(condition => passes(condition, @settings(event)))
}

fn ModelJob.task(self, jobs: [ModelJob], event: Event, events: [Event]) -> ModelTask {
  settings = @settings(event)
  ModelTask {
    name: @name,
    is_wanted: @is_wanted(event),
    needs: @mentioned("needs", jobs),
    after: @mentioned("after", jobs),
    tests: @mentioned("tested-by", jobs),
    inputs: @files("input", settings),
    optional: @files("optional-input", settings),
    outputs: @files("output", settings),
    modified: @files("modifies", settings),
    usual_outputs: events
      .filter(other => @is_wanted(other))
      .flat_map(other => @files("output", @settings(other))),
    full_outputs: @sketch.files
      .filter(it => it.keyword == "output" and not @is_incomplete(it.name, event))
      .map(it => file_named(it.name, settings)),
    incomplete_inputs: @sketch.files
      .filter(it => it.keyword is "input" | "modifies" and @is_incomplete(it.name, event))
      .map(it => file_named(it.name, settings)),
  }
}

fn ModelJob.is_incomplete(self, spelling: Str, event: Event) -> Bool {
  samples.variable_names.any(name => {
    spelling.contains("\{{name}}") and looked_up(name, event.settings) == ""
  })
}

fn ModelJob.mentioned(self, keyword: Str, jobs: [ModelJob]) -> List<Text> {
  jobs
    .filter(other => @sketch.mentions.any(it => it.keyword == keyword and @means(it, other)))
    .map(other => other.name)
}

fn ModelJob.files(self, keyword: Str, settings: [Setting]) -> List<Text> {
  @sketch.files.filter(it => it.keyword == keyword).map(it => file_named(it.name, settings))
}

// An empty variable can leave an empty step.
fn file_named(spelling: Str, settings: [Setting]) -> Text {
  name = filled(spelling, settings)
  steps = name.split('/').filter(step => step != "").join("/")
  if name.starts_with("/") { "/{steps}" } else { steps }
}

// Only a skipped job can have a wide name, and it supplies nothing by it.
fn is_or_holds(name: Str, file: Str) -> Bool {
  folder = name.split('/').list()
  not is_wide(name) and file.split('/').list().first_items(folder.size) == folder
}

fn overlaps_any(input: Str, names: [Text]) -> Bool {
  names.any(name => {
    file = closest_match(input, name)
    is_or_holds(name, file) or is_or_holds(file, name)
  })
}

// No variable in a sample has a wildcard in its value.
fn is_pattern(input: Str) -> Bool { input.has('*') or input.has('?') }

// Returns a file that the input could match, with as many of the name's steps as possible.
fn closest_match(input: Str, name: Str) -> Text {
  var steps = List<Text>()
  for at, wanted in input.split('/').list() {
    step = name.split('/').get(at) else ""
    is_match = step is not "" | "." | ".." and glob.matches_wildcard(wanted, step)
    steps.push(if is_match { step } else { wanted.replace("*", "q").replace("?", "q") })
  }

  steps.join("/")
}

fn ModelTask.makes(self, file: Str) -> Bool { @outputs.any(output => is_or_holds(output, file)) }

// Returns the names that it counts for when a required input is checked.
fn ModelTask.offers(self, is_incomplete: Bool) -> List<Text> {
  if @is_wanted { return @outputs }
  @usual_outputs + if is_incomplete { @outputs } else { @full_outputs }
}

data Played { started: Set<Text> = Set(), finished: Set<Text> = Set(), dropped: Set<Text> = Set() }

// Acts as a CI service would, until nothing more can happen. The held job never finishes.
fn play(jobs: [ModelTask], held: Str) -> Played {
  var run = Played {}
  loop {
    settled = run.started.size + run.dropped.size
    for job in jobs {
      if run.started.has(job.name) { continue }
      if not job.is_wanted or job.needs.any(other => run.dropped.has(other)) {
        run.dropped.add(job.name)
      } else if job.needs.all(other => run.finished.has(other))
          and job.after.all(other => run.finished.has(other) or run.dropped.has(other)) {
        run.started.add(job.name)
        if job.name != held { run.finished.add(job.name) }
      }
    }

    if run.started.size + run.dropped.size == settled { return run }
  }
}

fn model_findings(jobs: [ModelTask], repository: [Text]) -> List<Text> {
  ran = play(jobs, "").finished
  running = jobs.filter(job => ran.has(job.name))
  started_without = Map.of(running, job => (job.name, play(jobs, job.name).started))
  var found = Set<Text>()
  for job in jobs.filter(it => it.is_wanted) {
    runs = ran.has(job.name)
    if not runs { found.add("waits on a skipped job: {job.name}") }

    reliable =
      Set.of(started_without.keys().filter(name => not started_without[name].has(job.name)))

    // Two jobs race if each can start while the other is held.
    racing = Set.of(
      running
        .map(other => other.name)
        .filter(name => runs and name != job.name)
        .filter(name => started_without[name].has(job.name) and started_without[job.name].has(name))
    )
    for file in job.inputs + job.modified {
      others = job.faults(file, jobs, repository, reliable, racing) else continue
      reason = if others.is_empty() {
        "no other job makes"
      } else {
        "comes from {shortened(others.map(other => other.name_and_fault(ran)))}"
      }

      found.add("missing input: {job.name} reads {file}, which {reason}")
    }

    racers = jobs.filter(other => racing.has(other.name))
    for file in job.inputs + job.modified + job.optional {
      modifiers = racers.filter(other => overlaps_any(file, other.modified)).map(it => it.name)
      makers = racers.filter(other => overlaps_any(file, other.outputs)).map(it => it.name)
      start = "unordered change: {job.name} reads {file}, which is"
      if not modifiers.is_empty() {
        found.add("{start} modified by {shortened(modifiers)}")
      } else if not makers.is_empty() and not (job.inputs + job.modified).has(file) {
        found.add("{start} made by {shortened(makers)}")
      }
    }

    for file in job.outputs {
      rivals = running.filter(other => other.makes(file)).map(other => other.name)
      if runs and rivals.size > 1 {
        found.add("competing producers: {file} is made by {shortened(rivals)}")
      }
    }

    if runs and not job.tests.all(name => reliable.has(name)) {
      found.add("early deployment: {job.name}")
    }
  }

  found.keys()
}

// Returns none if the input passes, or else the jobs that its finding lists.
fn ModelTask.faults(
  self,
  input: Str,
  jobs: [ModelTask],
  repository: [Text],
  reliable: Set<Text>,
  racing: Set<Text>,
) -> List<ModelTask>? {
  others = jobs.filter(other => other.name != @name)
  is_incomplete = @incomplete_inputs.has(input)
  is_checked_in = overlaps_any(input, repository)
  makers = others.filter(other => other.offers(is_incomplete).any(name => is_or_holds(name, input)))
  is_made = makers.any(other => reliable.has(other.name))
  if not is_checked_in and not @modified.has(input) and not is_pattern(input) {
    return if is_made { none } else { makers }
  }

  suppliers = others.filter(other => overlaps_any(input, other.offers(is_incomplete)))
  if suppliers.is_empty() and is_checked_in { return none }
  racers = suppliers.filter(other => racing.has(other.name))
  if not racers.is_empty() { return racers }
  if not suppliers.any(other => reliable.has(other.name)) { return suppliers }
  if is_pattern(input) or makers.is_empty() or is_made { none } else { makers }
}

fn ModelTask.name_and_fault(self, ran: Set<Text>) -> Text {
  if ran.has(@name) { return "{@name} (not waited for)" }
  if @is_wanted { "{@name} (blocked)" } else { "{@name} (skipped)" }
}

fn shortened(names: [Text]) -> Text {
  if names.size <= 4 {
    names.join(", ")
  } else {
    "{names[..4].join(", ")} and {names.size - 4} more"
  }
}

fn model_plan(jobs: [ModelTask]) -> List<Text> {
  ran = play(jobs, "").finished
  jobs.map(job => {
    state = if ran.has(job.name) {
      "runs   "
    } else if job.is_wanted {
      "blocked"
    } else {
      "skipped"
    }

    "  {state}  {job.name}"
  })
}

// Drops a finding's place, and the explanation of a wait or a deployment, which rules/ covers.
fn subject(line: Str) -> Text {
  var rest = line.cut(' ').1 else panic("a finding begins with its place")
  for ending in [" needs ", " can start "] { rest = rest.cut_text(ending).0 }

  rest
}

// Returns whether the pipeline was accepted.
fn compare_with_model(seed: u64, draw: fn(edit Rng) -> Sample) -> Bool {
  var rng = random.new(seed)
  sample = draw(edit rng)
  text = sample.written(edit rng)
  jobs = sample.jobs().flat_map(model_jobs)
  if is_refused(sample, jobs) {
    expect pipeline.read(text) fails Mistake { .. }
    return false
  }

  loaded = pipeline.read(text)

  // A finding names jobs in the order of the plan.
  ordered = jobs.sorted_by(job => loaded.jobs.find_where(it => it.name == job.name) else -1)
  for event in sample.events {
    outcome = Report(loaded, loaded.triggers[event.name])
    tasks = ordered.map(job => job.task(jobs, event, sample.events))
    expect plan_lines(loaded, outcome.trigger)[1..].sorted() == model_plan(tasks).sorted()
    expect outcome.finding_lines("ci").map(line => subject(line)).sorted()
      == model_findings(tasks, sample.repository)
        .map(finding => "on {event.name}: {finding}")
        .sorted()
  }

  true
}

test "plans and findings match a model that plays each run" (seed: u64) {
  _ = compare_with_model(seed, samples.random_sample)
}

test "files that are handed over under some triggers match the model too" (seed: u64) {
  expect compare_with_model(seed, samples.random_handover)
}

test "optional inputs change no plan, and can only add unordered changes" (seed: u64) {
  var rng = random.new(seed)
  text = samples.random_sample(edit rng).written(edit rng)
  lenient = pipeline.read(text) catch _ { return }
  bare = pipeline.read(text.replace("optional-input", "#"))
  for _, trigger in bare.triggers {
    expect plan_lines(lenient, trigger) == plan_lines(bare, trigger)

    before = Report(bare, trigger).finding_lines("ci")
    after = Report(lenient, trigger).finding_lines("ci")
    expect after.filter(line => before.has(line)) == before
    expect after.all(line => before.has(line) or line.contains(": unordered change: "))
  }
}

// This needs no model. The job only runs with a tag, so it only ever makes files in docs/v1.
test "a checked-in file isn't blamed on a job that never makes it, however that job spells its output" {
  output = each(`docs/{tag}`, `docs/{tag}/index.md`, `docs/{tag}/{lang}`, `./docs//{lang}{tag}/`)
  line = each("input docs/index.md", "input docs/*.md", "modifies docs/index.md", "input docs/a/b")
  loaded = pipeline.read("""
    trigger push {each("", "tag=''", "lang=''")}
    trigger release tag=v1 lang=''
    repository docs
    job notes
      when tag != ""
      output {output}
    job lint
      {line}
    """)

  for _, trigger in loaded.triggers { expect Report(loaded, trigger).finding_lines("ci") == [] }
}

// A refused pipeline compares very little, so this fails if the samples drift toward those.
test "most random pipelines are accepted, and some are refused" {
  accepted = List
    .filled_by(100, seed => u64(seed))
    .count(seed => compare_with_model(seed, samples.random_sample))
  expect 60 <= accepted < 100
}
