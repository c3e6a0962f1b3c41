// Puts plans and findings into words.
import ./findings { Finding, is_true }
import ./input_faults { Change, Shortfall, shortfall_of }
import ./inputs { Input }
import ./origins { Origins }
import ./pipeline { Pipeline }
import ./schedule { Schedule }
import ./source { Trigger }

// A job can wait on hundreds of others, so a finding names the first few and counts the rest.
const max_named_jobs = 4

// A pipeline under one of its triggers.
pub type Report {
  pub readonly loaded: read Pipeline,
  pub readonly trigger: read Trigger,
  pub readonly run: Schedule,
  pub readonly origins: Origins,
}
  claim @loaded.has_tasks(@trigger, @run.tasks)
  claim @origins.are_of(@run.tasks) and @origins.repository == @loaded.repository

pub fn Report.new(loaded: Pipeline, trigger: Trigger) -> Report {
  claim identical(result.loaded, loaded) and identical(result.trigger, trigger)

  run = loaded.schedule_for(trigger)
  Report { loaded, trigger, origins: Origins(run, loaded.repository), run }
}

// This makes no Report, since a plan doesn't need to know where files come from.
pub fn plan_lines(loaded: Pipeline, trigger: Trigger) -> List<Text> {
  run = loaded.schedule_for(trigger)
  var lines: List<Text> = ["on {trigger.name}:"]
  for at, job in loaded.jobs { lines.push("  {run.state(at).name.pad_end(7)}  {job.name}") }
  lines
}

pub fn Report.selects(self, job: Size) -> Bool { @run.tasks[job].is_selected }

// Returns one line for each finding, in the form that editors can jump from.
pub fn Report.finding_lines(self, file_name: Str) -> List<Text> {
  claim result.size == findings.find(@run, @origins).size
  claim result.is_empty()
    == every finding: Finding { not is_true(finding, @run.tasks, @loaded.repository) }
  claim every line in result { @names_trigger(line, file_name) }

  found = findings.find(@run, @origins)
  found.map(finding => @finding_line(finding, file_name))
}

spec fn Report.names_trigger(self, line: Text, file_name: Str) -> Bool {
  any job in @loaded.jobs {
    line.starts_with("{file_name}:{job.line}: on {@trigger.name}: ")
  }
}

fn Report.finding_line(self, finding: Finding, file_name: Str) -> Text {
  proved require is_true(finding, @run.tasks, @origins.repository)
  claim @names_trigger(result, file_name)

  (job, message) = @describe(finding)
  "{file_name}:{@loaded.jobs[job].line}: on {@trigger.name}: {message}"
}

// Returns the job to point at, and what to say about it.
fn Report.describe(self, finding: Finding) -> (Size, Text) {
  proved require is_true(finding, @run.tasks, @origins.repository)

  match finding {
    :waits_on_skipped(job) => (job, "waits on a skipped job: {@explain_wait(job)}")
    :missing_input(job, input, shortfall) =>
      (job, "missing input: {@explain_input(job, input, shortfall)}")
    :competing_producers(file) => {
      rivals = @origins.running.of(file)
      (
        rivals[0],
        "competing producers: {file} is made by {listed(rivals, job => @loaded.jobs[job].name)}",
      )
    }
    :early_deployment(job) => (job, "early deployment: {@explain_deployment(job)}")
    :unordered_change(job, input, change) =>
      (job, "unordered change: {@explain_change(job, input, change)}")
  }
}

fn Report.explain_wait(self, job: Size) -> Text {
  skipped = @run.tasks[job].needs.filter(need => not @run.runs[need])
  "{@loaded.jobs[job].name} needs {listed(skipped, need => @name_and_fault(need))}"
}

fn Report.explain_input(self, job: Size, input: Input, shortfall: Shortfall) -> Text {
  proved require shortfall == shortfall_of(@run.tasks, @origins.repository, job, input)

  others = shortfall.culprits(@run, @origins, job, input)
  reason = if others.is_empty() {
    "which no other job makes"
  } else {
    "which comes from {listed(others, producer => @name_and_fault(producer))}"
  }

  "{@loaded.jobs[job].name} reads {input.target.text()}, {reason}"
}

fn Report.explain_deployment(self, job: Size) -> Text {
  unfinished = @run.tasks[job].tests.filter(test_job => not @run.precedes(test_job, job))
  "{@loaded.jobs[job].name} can start without {listed(unfinished, test_job => @name_and_fault(test_job))}"
}

fn Report.explain_change(self, job: Size, input: Input, change: Change) -> Text {
  proved require change == :modified or input.usage == :optional

  racing = change.culprits(@run, @origins, job, input)
  names = listed(racing, other => @loaded.jobs[other].name)
  "{@loaded.jobs[job].name} reads {input.target.text()}, which is {change.name} by {names}"
}

// Names a job that another can't count on, and says why it can't.
fn Report.name_and_fault(self, job: Size) -> Text {
  fault = match @run.state(job) {
    :runs => "not waited for"
    :skipped => "skipped"
    :blocked => "blocked"
  }

  "{@loaded.jobs[job].name} ({fault})"
}

fn listed(jobs: [Size], name: fn(Size) -> Text) -> Text {
  names = jobs.first_items(max_named_jobs).map(name).join(", ")
  if jobs.size > max_named_jobs { "{names} and {jobs.size - max_named_jobs} more" } else { names }
}
