// Takes a pipeline file through each step, from its text to its tasks under a trigger.
import ./axis_values
import ./file_names
import ./inputs { Input, is_required }
import ./jobs { Job, are_jobs_of, expand_all }
import ./names
import ./patterns { Pattern }
import ./platforms
import ./schedule { Schedule, Task }
import ./source { Source, Trigger }
import ./templates
import ./variables { Phrase, Scope }
import ./wide_names { hides_no_file }
import ./words { Mistake }

// Each job comes after those that it waits for.
pub type Pipeline {
  pub readonly triggers: Map<Text, Trigger>,
  pub readonly repository: List<Text>,
  pub readonly jobs: List<Job>,
  varying_outputs: List<List<Text>>,  // For each job. They're found once, for all triggers.
}
  claim @varying_outputs.size == @jobs.size
  claim every at, job in @jobs { has_varying_outputs(job, @varying_outputs[at], @triggers) }

pub fn read(text: Str) -> Pipeline { build(source.parse(text)) }

// Its claim joins those of the steps, so that none can be left out.
fn build(take written: Source) -> Pipeline {
  claim if succeeds {
    identical(result.triggers, old written.triggers) and any merged: Source {
      templates.are_applied(old written, merged)
        and every _, block in merged.jobs {
          names.are_known(merged, axis_values.in_file(old written), block)
        }
        and are_jobs_of(result.jobs, merged.jobs)
    }
  }

  claim if succeeds {
    result.repository.size == (old written.repository).size
      and every at, name in result.repository {
        name == file_names.spelling((old written.repository)[at])
      }
  }

  // With no job nothing would be checked, and the pipeline would look clean.
  claim if succeeds { not result.jobs.is_empty() }

  // A race or an overwrite is found by comparing names, so a name mustn't hide what's in it.
  claim if succeeds {
    every _, trigger in result.triggers {
      every job in result.jobs { hides_no_file(job, trigger) }
    }
  }

  known_values = axis_values.in_file(written)
  templates.apply(edit written)
  for _, block in written.jobs { names.check(written, known_values, block) }

  // Every matrix is counted before any is built. Otherwise one that's too large would only be
  // refused after those before it had taken their minutes and gigabytes.
  for _, block in written.jobs { platforms.check_size(block) }

  jobs = expand_all(written.jobs)
  if jobs.is_empty() { fail Mistake { line: 1, message: "no job is listed" } }
  for _, trigger in written.triggers {
    for job in jobs { wide_names.check(job, trigger) }
  }

  repository = written.repository.map(name => file_names.normalize(name))
  varying_outputs = jobs.map(job => find_varying_outputs(job, written.triggers))
  Pipeline { jobs, repository, varying_outputs, triggers: written.triggers }
}

// One of the phrases has this name under a trigger that doesn't skip the job.
spec fn ever_names(job: Job, file: Text, phrases: [Phrase], triggers: Map<Text, Trigger>) -> Bool {
  any _, trigger in triggers {
    job.is_selected_by(trigger) and is_among(file, phrases, job.scope(trigger))
  }
}

spec fn has_varying_outputs(job: Job, files: [Text], triggers: Map<Text, Trigger>) -> Bool {
  every file: Text {
    files.has(file) == ever_names(
      job,
      file,
      job.outputs.filter(it => it.varies_by_trigger(job.platform)),
      triggers,
    )
  }
}

// Returns the names that its outputs have under the triggers that don't skip it. It leaves out the
// outputs that have the same name under every trigger.
fn find_varying_outputs(job: Job, triggers: Map<Text, Trigger>) -> List<Text> {
  claim has_varying_outputs(job, result, triggers)

  varying = job.outputs.filter(phrase => phrase.varies_by_trigger(job.platform))
  if varying.is_empty() { return [] }
  var files = Set<Text>()
  for _, trigger in triggers {
    invariant every file: Text {
      files.has(file) == any name, done in triggers {
        not _rest.has(name)
          and job.is_selected_by(done)
          and is_among(file, varying, job.scope(done))
      }
    }

    scope = job.scope(trigger)
    if job.is_selected(scope) { files.extend(files_named(varying, scope)) }
  }

  files.keys()
}

// Each task is its job as it is under this trigger.
pub spec fn Pipeline.has_tasks(self, trigger: Trigger, tasks: [Task]) -> Bool {
  opaque

  tasks.size == @jobs.size and every at, job in @jobs {
    becomes(job, tasks[at], trigger) and misses(job, tasks[at], trigger, @triggers)
  }
}

// A skipped job counts for its outputs' names under each trigger that doesn't skip it, and for
// those that they have here, of which the blank ones are kept apart.
spec fn misses(job: Job, task: Task, trigger: Trigger, triggers: Map<Text, Trigger>) -> Bool {
  scope = job.scope(trigger)
  task.is_selected or every file: Text {
    task.missed_outputs.has(file)
        == (ever_names(job, file, job.outputs, triggers)
          or is_among(file, job.outputs.filter(it => not it.is_blank(scope)), scope))
      and task.blank_outputs.has(file)
        == is_among(file, job.outputs.filter(it => it.is_blank(scope)), scope)
  }
}

spec fn becomes(job: Job, task: Task, trigger: Trigger) -> Bool {
  scope = job.scope(trigger)
  task.is_selected == job.is_selected_by(trigger)
    and task.needs == job.needs
    and task.after == job.after
    and task.tests == job.tests
    and task.inputs.all_distinct(input => input)
    and reads(job, task.inputs, scope)
    and may_read(job, task.inputs, scope)
    and reads_blank(job, task.blank_inputs, scope)
    and are_named_by(task.outputs, job.outputs, scope)
}

// The required inputs. A name that's both an input and modified counts once, as modified.
spec fn reads(job: Job, inputs: [Input], scope: Scope) -> Bool {
  every phrase in job.inputs {
    any input in inputs { reads_as(job, phrase, input, scope) }
  }
    and every phrase in job.modified {
      any input in inputs {
        input is :modified(file) and file == file_names.spelling(phrase.reads_as(scope))
      }
    }
    and every input in inputs {
      not is_required(input)
        or (input is :modified(file) and is_among(file, job.modified, scope))
        or any phrase in job.inputs { reads_as(job, phrase, input, scope) }
    }
}

spec fn reads_as(job: Job, phrase: Phrase, input: Input, scope: Scope) -> Bool {
  input.name() == file_names.spelling(phrase.reads_as(scope)) and match input {
    :plain(file) => not phrase.has_wildcard() and not is_among(file, job.modified, scope)
    :modified(file) => not phrase.has_wildcard() and is_among(file, job.modified, scope)
    :pattern(_) => phrase.has_wildcard()
    :optional(_) | :optional_pattern(_) => false
  }
}

// The optional inputs. A name that's also required counts once, as required.
spec fn may_read(job: Job, inputs: [Input], scope: Scope) -> Bool {
  every phrase in job.optional_inputs {
    any input in inputs { stands_for(input, phrase, scope) }
  }
    and every input in inputs {
      is_required(input) or any phrase in job.optional_inputs { stands_for(input, phrase, scope) }
    }
    and every input in inputs {
      match input {
        :optional(file) => not inputs.has(:plain(file)) and not inputs.has(:modified(file))
        :optional_pattern(pattern) => not inputs.has(:pattern(pattern))
        else => true
      }
    }
}

spec fn stands_for(input: Input, phrase: Phrase, scope: Scope) -> Bool {
  input.name() == file_names.spelling(phrase.reads_as(scope))
    and phrase.has_wildcard() == (input is :pattern(_) | :optional_pattern(_))
}

// The names on its `input` and `modifies` lines that are spelled with an empty trigger variable.
spec fn reads_blank(job: Job, inputs: Set<Input>, scope: Scope) -> Bool {
  blank = (job.inputs + job.modified).filter(phrase => phrase.is_blank(scope))
  every phrase in blank {
    any input in inputs { reads_as(job, phrase, input, scope) }
  }
    and every input in inputs {
      any phrase in blank { reads_as(job, phrase, input, scope) }
    }
}

spec fn is_among(file: Text, phrases: [Phrase], scope: Scope) -> Bool {
  any phrase in phrases { file == file_names.spelling(phrase.reads_as(scope)) }
}

spec fn are_named_by(files: [Text], phrases: [Phrase], scope: Scope) -> Bool {
  files.all_distinct(file => file)
    and every phrase in phrases {
      any file in files { file == file_names.spelling(phrase.reads_as(scope)) }
    }
    and every file in files {
      any phrase in phrases { file == file_names.spelling(phrase.reads_as(scope)) }
    }
}

pub fn Pipeline.schedule_for(self, trigger: Trigger) -> Schedule {
  claim @has_tasks(trigger, result.tasks)

  Schedule(List.filled_by(@jobs.size, at => @task(at, trigger)))
}

fn Pipeline.task(self, at: Size, trigger: Trigger) -> Task {
  claim becomes(@jobs[at], result, trigger) and misses(@jobs[at], result, trigger, @triggers)

  job = @jobs[at]
  var task = under(job, trigger)
  if task.is_selected { return task }

  scope = job.scope(trigger)
  var full = task.outputs
  if job.outputs.any(it => it.is_blank(scope)) {
    full = files_named(job.outputs.filter(it => not it.is_blank(scope)), scope)
    task.blank_outputs = files_named(job.outputs.filter(it => it.is_blank(scope)), scope)
  }

  proof varying_outputs_suffice(job, trigger, @triggers, full, @varying_outputs[at])
  task.missed_outputs = full + @varying_outputs[at]
  task
}

fn under(job: Job, trigger: Trigger) -> Task {
  claim becomes(job, result, trigger) and result.blank_outputs.is_empty()

  scope = job.scope(trigger)
  Task {
    is_selected: job.is_selected(scope),
    needs: job.needs,
    after: job.after,
    tests: job.tests,
    inputs: inputs_under(job, scope),
    blank_inputs: blank_inputs(job, scope),
    outputs: files_named(job.outputs, scope),
  }
}

fn inputs_under(job: Job, scope: Scope) -> List<Input> {
  claim reads(job, result, scope)
    and may_read(job, result, scope)
    and result.all_distinct(input => input)

  modified = files_named(job.modified, scope)
  modified_set = Set.of(modified)
  prove every file: Text {
    modified_set.has(file) == is_among(file, job.modified, scope)
  }

  listed = job.inputs.map(phrase => input_named(phrase, scope, modified_set))
  prove every at, phrase in job.inputs { reads_as(job, phrase, listed[at], scope) }
  rewritten = modified.map(file => Input.modified(file))
  prove every file in modified { rewritten.has(:modified(file)) }
  all = listed + rewritten
  prove reads(job, all, scope)
  var inputs = Set.of(all)
  optional = job.optional_inputs.map(phrase => optional_named(phrase, scope, inputs))
  prove every at, phrase in job.optional_inputs { stands_for(optional[at], phrase, scope) }
  prove every input in optional { is_required(input) == all.has(input) }
  inputs.extend(optional)
  inputs.keys()
}

fn blank_inputs(job: Job, scope: Scope) -> Set<Input> {
  claim reads_blank(job, result, scope)

  if not job.inputs.any(it => it.is_blank(scope))
      and not job.modified.any(it => it.is_blank(scope)) {
    return Set()
  }

  blank = (job.inputs + job.modified).filter(phrase => phrase.is_blank(scope))
  modified = Set.of(files_named(job.modified, scope))
  prove every file: Text { modified.has(file) == is_among(file, job.modified, scope) }
  named = blank.map(phrase => input_named(phrase, scope, modified))
  prove every at, phrase in blank { reads_as(job, phrase, named[at], scope) }
  Set.of(named)
}

// A name that's already required stays so, and counts once.
fn optional_named(phrase: Phrase, scope: Scope, required: Set<Input>) -> Input {
  if phrase.has_wildcard() {
    pattern = Pattern(phrase, scope)
    if required.has(:pattern(pattern)) { return :pattern(pattern) }
    return :optional_pattern(pattern)
  }

  file = file_names.normalize(phrase.fill(scope))
  if required.has(:modified(file)) { return :modified(file) }
  if required.has(:plain(file)) { :plain(file) } else { :optional(file) }
}

fn input_named(phrase: Phrase, scope: Scope, modified: Set<Text>) -> Input {
  if phrase.has_wildcard() { return :pattern(Pattern(phrase, scope)) }
  file = file_names.normalize(phrase.fill(scope))
  if modified.has(file) { :modified(file) } else { :plain(file) }
}

fn files_named(phrases: [Phrase], scope: Scope) -> List<Text> {
  claim are_named_by(result, phrases, scope)

  Set.of(phrases.map(phrase => file_names.normalize(phrase.fill(scope)))).keys()
}

// An output that doesn't vary isn't blank, and has the name here that it has under any trigger.
proof fn varying_outputs_suffice(
  job: Job,
  trigger: Trigger,
  triggers: Map<Text, Trigger>,
  full: [Text],
  varying: [Text],
) {
  spec scope = job.scope(trigger)

  require are_named_by(full, job.outputs.filter(it => not it.is_blank(scope)), scope)
  require has_varying_outputs(job, varying, triggers)

  claim every file: Text {
    (full.has(file) or varying.has(file))
      == (ever_names(job, file, job.outputs, triggers)
        or is_among(file, job.outputs.filter(it => not it.is_blank(scope)), scope))
  }

  prove every phrase in job.outputs {
    every _, other in triggers {
      phrase.varies_by_trigger(job.platform)
        or (not phrase.is_blank(scope)
          and phrase.reads_as(scope) == phrase.reads_as(job.scope(other)))
    }
  } by {
    variables.reads_alike(phrase, scope, job.scope(other))
  }
}
