// Puts plans and findings into words.
import ./findings { Finding }
import ./pipeline { Job, Pipeline }
import ./producers { Producers }
import ./schedule { Schedule }
import ./source { Trigger }

// A job can wait on hundreds of others, so a finding names the first few and counts the rest.
const max_named_jobs = 4

// A pipeline under one of its triggers.
pub type Report { jobs: [Job], trigger: Text, run: Schedule, made: Producers }

pub fn Report.new(loaded: Pipeline, trigger: Trigger) -> Report {
  run = loaded.schedule_for(trigger)
  made = Producers(run.tasks)
  Report { jobs: loaded.jobs, trigger: trigger.name, run, made }
}

pub fn Report.plan_lines(self) -> List<Text> {
  var lines: List<Text> = ["on {@trigger}:"]
  for at, job in @jobs { lines.push("  {@run.state(at).name.pad_end(7)}  {job.name}") }
  lines
}

pub fn Report.selects(self, job: Size) -> Bool { @run.tasks[job].is_selected }

// Returns one line for each finding, in the form that editors can jump from.
pub fn Report.finding_lines(self, file_name: Str) -> List<Text> {
  findings.find(@run).map(finding => {
    (job, message) = @describe(finding)
    "{file_name}:{@jobs[job].line}: on {@trigger}: {message}"
  })
}

// Returns the job to point at, and what to say about it.
fn Report.describe(self, finding: Finding) -> (Size, Text) {
  match finding {
    :waits_on_skipped(job) => (job, "waits on a skipped job: {@explain_wait(job)}")
    :missing_input(job, file) => (job, "missing input: {@explain_input(job, file)}")
    :competing_producers(file) => {
      rivals = @made.of(file).filter(job => @run.runs[job])
      (rivals[0], "competing producers: {file} is made by {listed(rivals, job => @jobs[job].name)}")
    }
    :early_deployment(job) => (job, "early deployment: {@explain_deployment(job)}")
  }
}

fn Report.explain_wait(self, job: Size) -> Text {
  skipped = @run.tasks[job].needs.filter(need => not @run.runs[need])
  "{@jobs[job].name} needs {listed(skipped, need => @name_and_fault(need))}"
}

fn Report.explain_input(self, job: Size, file: Str) -> Text {
  others = @made.of(file).filter(producer => producer != job)
  reason = if others.is_empty() {
    "which no other job makes"
  } else {
    "which comes from {listed(others, producer => @name_and_fault(producer))}"
  }

  "{@jobs[job].name} reads {file}, {reason}"
}

fn Report.explain_deployment(self, job: Size) -> Text {
  unfinished = @run.tasks[job].tests.filter(test_job => not @run.precedes(test_job, job))
  "{@jobs[job].name} can start without {listed(unfinished, test_job => @name_and_fault(test_job))}"
}

// Names a job that another can't count on, and says why it can't.
fn Report.name_and_fault(self, job: Size) -> Text {
  fault = match @run.state(job) {
    :runs => "not waited for"
    :skipped => "skipped"
    :blocked => "blocked"
  }

  "{@jobs[job].name} ({fault})"
}

fn listed(jobs: [Size], name: fn(Size) -> Text) -> Text {
  names = jobs.first_items(max_named_jobs).map(name).join(", ")
  if jobs.size > max_named_jobs { "{names} and {jobs.size - max_named_jobs} more" } else { names }
}
