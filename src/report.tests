// Compares reports on random pipelines with a slow model that's written from SPEC.md. The model
// follows no chains of waits. It plays a run with one job held back, and sees which others start.
import random

const triggers: List<Text> = ["push", "nightly", "tag"]
const systems: List<Text> = ["linux", "mac"]
const chips: List<Text> = ["x64", "arm"]

// A sketch's name is its position. With `same_os`, it means only the jobs on the mentioner's os.
data Mention { keyword: Text, sketch: Size, same_os: Bool }
data FileLine { keyword: Text, stem: Text, per_os: Bool }

data Sketch {
  has_matrix: Bool,
  excludes_mac_x64: Bool,
  skipped_on: Text?,
  skips_only_mac: Bool,
  mentions: List<Mention>,
  files: List<FileLine>,
}

fn random_sketches(edit rng: random.Rng) -> List<Sketch> {
  var sketches = List<Sketch>()
  count = 1 + rng.below(7)
  matrices = List.filled_by(count, _ => rng.below(3) == 0)
  for at, has_matrix in matrices {
    var mentions = List<Mention>(), files = List<FileLine>()
    for _ in 0..rng.below(4) {
      keyword = pick(edit rng, ["needs", "after", "after", "tested-by"])
      sketch = rng.below(count)
      same_os = has_matrix and matrices[sketch] and rng.below(2) == 0
      if sketch < at or keyword == "tested-by" {
        mentions.push(Mention { keyword, sketch, same_os })
      }
    }

    for _ in 0..rng.below(4) {
      files.push(FileLine {
        keyword: pick(edit rng, ["input", "output"]),
        stem: pick(edit rng, ["app", "log"]),
        per_os: has_matrix and rng.below(2) == 0,
      })
    }

    sketches.push(Sketch {
      has_matrix,
      excludes_mac_x64: has_matrix and rng.below(2) == 0,
      skipped_on: if rng.below(2) == 0 { pick(edit rng, triggers) } else { none },
      skips_only_mac: has_matrix and rng.below(2) == 0,
      mentions,
      files,
    })
  }

  sketches
}

fn pick(edit rng: random.Rng, choices: [Text]) -> Text { choices[rng.below(choices.size)] }

// Writes the jobs in any order, and moves some of each one's lines into a template.
fn written(sketches: [Sketch], edit rng: random.Rng) -> Text {
  var blocks = triggers.map(name => "trigger {name}")
  for at, sketch in sketches {
    var job = "job j{at}\nextends t{at}", template = "template t{at}"
    if sketch.has_matrix {
      template.add("\nmatrix os = linux mac\nmatrix arch = x64 arm")
    }

    for line in sketch.lines() {
      if rng.below(2) == 0 { job.add("\n{line}") } else { template.add("\n{line}") }
    }

    blocks += [job, template]
  }

  rng.shuffle(edit blocks)
  blocks.join("\n")
}

fn Sketch.lines(self) -> List<Text> {
  var lines = List<Text>()
  if @excludes_mac_x64 { lines.push("exclude arch=x64 os=mac") }
  if @skipped_on is some(name) {
    lines.push("when trigger != {name}{if @skips_only_mac { " or os == linux" } else { "" }}")
  }

  lines += @mentions.map(
    it => "{it.keyword} j{it.sketch}{if it.same_os { `[os={os}]` } else { "" }}"
  )
  lines + @files.map(it => "{it.keyword} {it.stem}{if it.per_os { `-{os}` } else { "" }}")
}

data ModelJob { name: Text, position: Size, sketch: Sketch, os: Text, is_wanted: Bool }

fn model_jobs(sketches: [Sketch], trigger: Str) -> List<ModelJob> {
  var jobs = List<ModelJob>()
  for position, sketch in sketches {
    is_on = sketch.skipped_on != trigger
    if not sketch.has_matrix {
      jobs.push(ModelJob { name: "j{position}", position, sketch, os: "", is_wanted: is_on })
      continue
    }

    for os in systems {
      for arch in chips {
        if sketch.excludes_mac_x64 and os == "mac" and arch == "x64" { continue }
        is_wanted = is_on or (sketch.skips_only_mac and os != "mac")
        jobs.push(ModelJob {
          name: "j{position}[os={os},arch={arch}]",
          position,
          sketch,
          os,
          is_wanted,
        })
      }
    }
  }

  jobs
}

fn ModelJob.mentions(self, keyword: Str, other: ModelJob) -> Bool {
  @sketch.mentions.any(
    it => it.keyword == keyword
      and it.sketch == other.position
      and (not it.same_os or other.os == @os)
  )
}

fn ModelJob.files(self, keyword: Str) -> List<Text> {
  @sketch.files
    .filter(it => it.keyword == keyword)
    .map(it => if it.per_os { "{it.stem}-{@os}" } else { it.stem })
}

data Played { started: Set<Text> = Set(), finished: Set<Text> = Set(), dropped: Set<Text> = Set() }

// Acts as a CI service would, until nothing more can happen. The held job never finishes.
fn play(jobs: [ModelJob], held: Str) -> Played {
  var run = Played {}
  for _ in jobs {
    for job in jobs {
      needed = jobs.filter(other => job.mentions("needs", other))
      awaited = needed + jobs.filter(other => job.mentions("after", other))
      if not job.is_wanted or needed.any(other => run.dropped.has(other.name)) {
        run.dropped.add(job.name)
      } else if awaited.all(other => run.finished.has(other.name) or run.dropped.has(other.name)) {
        run.started.add(job.name)
        if job.name != held { run.finished.add(job.name) }
      }
    }
  }

  run
}

fn model_findings(jobs: [ModelJob]) -> List<Text> {
  ran = play(jobs, "").finished
  started_without = Map.of(jobs, job => (job.name, play(jobs, job.name).started))
  var found = Set<Text>()
  for job in jobs.filter(it => it.is_wanted) {
    runs = ran.has(job.name)
    if not runs { found.add("waits on a skipped job: {job.name}") }

    reliable =
      jobs.filter(other => ran.has(other.name) and not started_without[other.name].has(job.name))
    for file in job.files("input") {
      if not reliable.any(other => other.files("output").has(file)) {
        found.add("missing input: {job.name} reads {file}")
      }
    }

    for file in job.files("output") {
      if jobs.count(other => ran.has(other.name) and other.files("output").has(file)) > 1 {
        found.add("competing producers: {file}")
      }
    }

    if runs and jobs.any(other => job.mentions("tested-by", other) and not reliable.has(other)) {
      found.add("early deployment: {job.name}")
    }
  }

  found.keys()
}

// Leaves a finding's trigger, kind and subject. The examples in main.tests cover the explanations.
fn subject(line: Str) -> Text {
  var rest = line.cut(' ').1 else panic("a finding begins with its place")
  for ending in [" needs ", ", which ", " is made by ", " can start "] {
    rest = rest.cut_text(ending).0
  }

  rest
}

test "plans and findings match a model that plays each run" (seed: u64) {
  var rng = random.new(seed)
  sketches = random_sketches(edit rng)
  loaded = pipeline.read(written(sketches, edit rng))
  for name in triggers {
    outcome = Report(loaded, loaded.triggers[name])
    jobs = model_jobs(sketches, name)
    expect outcome.finding_lines("ci").map(line => subject(line)).sorted()
      == model_findings(jobs).map(finding => "on {name}: {finding}").sorted()

    ran = play(jobs, "").finished
    planned = jobs.map(job => {
      state = if ran.has(job.name) {
        "runs   "
      } else if job.is_wanted {
        "blocked"
      } else {
        "skipped"
      }

      "  {state}  {job.name}"
    })

    expect outcome.plan_lines()[1..].sorted() == planned.sorted()
  }
}
