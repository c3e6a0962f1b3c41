// Takes a pipeline file through each step, from its text to its tasks under a trigger.
import ./axis_values
import ./file_names
import ./job_inputs { are_inputs_of }
import ./jobs { Job, are_jobs_of, expand_all }
import ./names
import ./platforms
import ./schedule { Schedule, Task }
import ./source { Source, Trigger }
import ./templates
import ./variables { Phrase, Scope }
import ./wide_names { hides_no_file }
import ./words { Mistake }

// Each job comes after those that it waits for.
pub type Pipeline {
  pub readonly triggers: Map<Text, Trigger>,
  pub readonly repository: List<Text>,
  pub readonly jobs: List<Job>,
  varying_outputs: List<List<Text>>,  // For each job. They're found once, for all triggers.
}
  claim @varying_outputs.size == @jobs.size
  claim every at, job in @jobs { has_varying_outputs(job, @varying_outputs[at], @triggers) }

pub fn read(text: Str) -> Pipeline { build(source.parse(text)) }

// Its claim joins those of the steps, so that none can be left out.
fn build(take written: Source) -> Pipeline {
  claim if succeeds {
    identical(result.triggers, old written.triggers) and any merged: Source {
      templates.are_applied(old written, merged)
        and every _, block in merged.jobs {
          names.are_known(merged, axis_values.in_file(old written), block)
        }
        and are_jobs_of(result.jobs, merged.jobs)
    }
  }

  claim if succeeds {
    result.repository.size == (old written.repository).size
      and every at, name in result.repository {
        name == file_names.spelling((old written.repository)[at])
      }
  }

  // With no job nothing would be checked, and the pipeline would look clean.
  claim if succeeds { not result.jobs.is_empty() }

  // A race or an overwrite is found by comparing names, so a name mustn't hide what's in it.
  claim if succeeds {
    every _, trigger in result.triggers {
      every job in result.jobs { hides_no_file(job, trigger) }
    }
  }

  known_values = axis_values.in_file(written)
  templates.apply(edit written)
  for _, block in written.jobs { names.check(written, known_values, block) }

  // Every matrix is counted before any is built. Otherwise one that's too large would only be
  // refused after those before it had taken their minutes and gigabytes.
  for _, block in written.jobs { platforms.check_size(block) }

  jobs = expand_all(written.jobs)
  if jobs.is_empty() { fail Mistake { line: 1, message: "no job is listed" } }
  for _, trigger in written.triggers {
    for job in jobs { wide_names.check(job, trigger) }
  }

  repository = written.repository.map(name => file_names.normalize(name))
  varying_outputs = jobs.map(job => find_varying_outputs(job, written.triggers))
  Pipeline { jobs, repository, varying_outputs, triggers: written.triggers }
}

// One of the phrases has this name under a trigger that doesn't skip the job.
spec fn ever_names(job: Job, file: Text, phrases: [Phrase], triggers: Map<Text, Trigger>) -> Bool {
  any _, trigger in triggers {
    job.is_selected_by(trigger) and is_among(file, phrases, job.scope(trigger))
  }
}

spec fn has_varying_outputs(job: Job, files: [Text], triggers: Map<Text, Trigger>) -> Bool {
  every file: Text {
    files.has(file) == ever_names(
      job,
      file,
      job.outputs.filter(it => it.varies_by_trigger(job.platform)),
      triggers,
    )
  }
}

// Returns the names that its outputs have under the triggers that don't skip it. It leaves out the
// outputs that have the same name under every trigger.
fn find_varying_outputs(job: Job, triggers: Map<Text, Trigger>) -> List<Text> {
  claim has_varying_outputs(job, result, triggers)

  varying = job.outputs.filter(phrase => phrase.varies_by_trigger(job.platform))
  if varying.is_empty() { return [] }
  var files = Set<Text>()
  for _, trigger in triggers {
    invariant every file: Text {
      files.has(file) == any name, done in triggers {
        not _rest.has(name)
          and job.is_selected_by(done)
          and is_among(file, varying, job.scope(done))
      }
    }

    scope = job.scope(trigger)
    if job.is_selected(scope) { files.extend(files_named(varying, scope)) }
  }

  files.keys()
}

// Each task is its job as it is under this trigger.
pub spec fn Pipeline.has_tasks(self, trigger: Trigger, tasks: [Task]) -> Bool {
  opaque

  tasks.size == @jobs.size and every at, job in @jobs {
    becomes(job, tasks[at], trigger) and misses(job, tasks[at], trigger, @triggers)
  }
}

// A skipped job counts for its outputs' names under each trigger that doesn't skip it, and for
// those that they have here, of which the blank ones are kept apart.
spec fn misses(job: Job, task: Task, trigger: Trigger, triggers: Map<Text, Trigger>) -> Bool {
  scope = job.scope(trigger)
  task.is_selected or every file: Text {
    task.missed_outputs.has(file)
        == (ever_names(job, file, job.outputs, triggers)
          or is_among(file, job.outputs.filter(it => not it.has_empty_variable(scope)), scope))
      and task.blank_outputs.has(file)
        == is_among(file, job.outputs.filter(it => it.has_empty_variable(scope)), scope)
  }
}

spec fn becomes(job: Job, task: Task, trigger: Trigger) -> Bool {
  scope = job.scope(trigger)
  task.is_selected == job.is_selected_by(trigger)
    and task.needs == job.needs
    and task.after == job.after
    and task.tests == job.tests
    and are_inputs_of(task.inputs, job, scope)
    and are_named_by(task.outputs, job.outputs, scope)
}

spec fn is_among(file: Text, phrases: [Phrase], scope: Scope) -> Bool {
  any phrase in phrases { file == file_names.spelling(phrase.reads_as(scope)) }
}

spec fn are_named_by(files: [Text], phrases: [Phrase], scope: Scope) -> Bool {
  files.all_distinct(file => file)
    and every phrase in phrases {
      any file in files { file == file_names.spelling(phrase.reads_as(scope)) }
    }
    and every file in files {
      any phrase in phrases { file == file_names.spelling(phrase.reads_as(scope)) }
    }
}

pub fn Pipeline.schedule_for(self, trigger: Trigger) -> Schedule {
  claim @has_tasks(trigger, result.tasks)

  Schedule(List.filled_by(@jobs.size, at => @task(at, trigger)))
}

fn Pipeline.task(self, at: Size, trigger: Trigger) -> Task {
  claim becomes(@jobs[at], result, trigger) and misses(@jobs[at], result, trigger, @triggers)

  job = @jobs[at]
  var task = under(job, trigger)
  if task.is_selected { return task }

  scope = job.scope(trigger)
  var full = task.outputs
  if job.outputs.any(it => it.has_empty_variable(scope)) {
    full = files_named(job.outputs.filter(it => not it.has_empty_variable(scope)), scope)
    task.blank_outputs = files_named(job.outputs.filter(it => it.has_empty_variable(scope)), scope)
  }

  proof varying_outputs_suffice(job, trigger, @triggers, full, @varying_outputs[at])
  task.missed_outputs = full + @varying_outputs[at]
  task
}

fn under(job: Job, trigger: Trigger) -> Task {
  claim becomes(job, result, trigger) and result.blank_outputs.is_empty()

  scope = job.scope(trigger)
  Task {
    is_selected: job.is_selected(scope),
    needs: job.needs,
    after: job.after,
    tests: job.tests,
    inputs: job_inputs.of(job, scope),
    outputs: files_named(job.outputs, scope),
  }
}

fn files_named(phrases: [Phrase], scope: Scope) -> List<Text> {
  claim are_named_by(result, phrases, scope)

  Set.of(phrases.map(phrase => file_names.normalize(phrase.fill(scope)))).keys()
}

// An output that doesn't vary isn't blank, and has the name here that it has under any trigger.
proof fn varying_outputs_suffice(
  job: Job,
  trigger: Trigger,
  triggers: Map<Text, Trigger>,
  full: [Text],
  varying: [Text],
) {
  spec scope = job.scope(trigger)

  require are_named_by(full, job.outputs.filter(it => not it.has_empty_variable(scope)), scope)
  require has_varying_outputs(job, varying, triggers)

  claim every file: Text {
    (full.has(file) or varying.has(file))
      == (ever_names(job, file, job.outputs, triggers)
        or is_among(file, job.outputs.filter(it => not it.has_empty_variable(scope)), scope))
  }

  prove every phrase in job.outputs {
    every _, other in triggers {
      phrase.varies_by_trigger(job.platform)
        or (not phrase.has_empty_variable(scope)
          and phrase.reads_as(scope) == phrase.reads_as(job.scope(other)))
    }
  } by {
    variables.reads_alike(phrase, scope, job.scope(other))
  }
}
