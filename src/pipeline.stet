// Expands the blocks of a pipeline file into the jobs that can run, and links them together.
part proofs/pipeline

import ./axis_values
import ./block_order
import ./conditions { Condition, is_met }
import ./file_names
import ./inputs { Input, is_required }
import ./links { Axes, Family, chooses, is_target }
import ./names
import ./patterns { Pattern }
import ./platforms { Platform, are_all_of, runs_on }
import ./schedule { Schedule, Task }
import ./source { Block, Reference, Source, Trigger }
import ./templates
import ./variables { Phrase, Scope }
import ./words { Mistake }

// A job on one of its platforms. Jobs refer to each other by their positions in the pipeline.
pub data Job {
  name: Text,
  block: Text,  // The name on its heading, without its platform.
  line: Int,
  platform: Platform,
  conditions: List<Condition>,
  needs: List<Size>,
  after: List<Size>,
  tests: List<Size>,
  inputs: List<Phrase>,
  optional_inputs: List<Phrase>,
  outputs: List<Phrase>,
  modified: List<Phrase>,
}

// Each job comes after those that it waits for.
pub type Pipeline {
  pub readonly triggers: Map<Text, Trigger>,
  pub readonly repository: List<Text>,
  pub readonly jobs: List<Job>,
  varying_outputs: List<List<Text>>,  // For each job. They're found once, for all triggers.
}
  claim @varying_outputs.size == @jobs.size
  claim every at, job in @jobs { job.has_varying_outputs(@varying_outputs[at], @triggers) }

pub fn read(text: Str) -> Pipeline { build(source.parse(text)) }

// Its claim joins those of the steps, so that none can be left out.
fn build(take written: Source) -> Pipeline {
  claim if succeeds {
    identical(result.triggers, old written.triggers) and any merged: Source {
      templates.are_applied(old written, merged)
        and every _, block in merged.jobs {
          names.are_known(merged, axis_values.in_file(old written), block)
        }
        and are_jobs_of(result.jobs, merged.jobs)
    }
  }

  claim if succeeds {
    result.repository.size == (old written.repository).size
      and every at, name in result.repository {
        name == file_names.spelling((old written.repository)[at])
      }
  }

  // With no job nothing would be checked, and the pipeline would look clean.
  claim if succeeds { not result.jobs.is_empty() }

  // A race or an overwrite is found by comparing names, so a name mustn't hide what's in it.
  claim if succeeds {
    every _, trigger in result.triggers {
      every job in result.jobs { job.hides_no_file(trigger) }
    }
  }

  known_values = axis_values.in_file(written)
  templates.apply(edit written)
  for _, block in written.jobs { names.check(written, known_values, block) }

  // Every matrix is counted before any is built. Otherwise one that's too large would only be
  // refused after those before it had taken their minutes and gigabytes.
  for _, block in written.jobs { platforms.check_size(block) }

  jobs = expand_all(written.jobs)
  if jobs.is_empty() { fail Mistake { line: 1, message: "no job is listed" } }
  for _, trigger in written.triggers {
    for job in jobs { job.check_files(trigger) }
  }

  repository = written.repository.map(name => file_names.normalize(name))
  varying_outputs = jobs.map(job => job.varying_outputs(written.triggers))
  Pipeline { jobs, repository, varying_outputs, triggers: written.triggers }
}

fn Job.scope(self, trigger: Trigger) -> Scope {
  claim identical(result.axes, @platform) and identical(result.trigger, trigger.variables)

  Scope { axes: @platform, trigger: trigger.variables }
}

spec fn Job.is_selected_by(self, trigger: Trigger) -> Bool {
  every condition in @conditions { is_met(condition, @scope(trigger)) }
}

fn Job.is_selected(self, scope: Scope) -> Bool {
  @conditions.all(condition => condition.holds(scope))
}

// One of the phrases has this name under a trigger that doesn't skip the job.
spec fn Job.ever_names(self, file: Text, phrases: [Phrase], triggers: Map<Text, Trigger>) -> Bool {
  any _, trigger in triggers {
    @is_selected_by(trigger) and is_among(file, phrases, @scope(trigger))
  }
}

spec fn Job.has_varying_outputs(self, files: [Text], triggers: Map<Text, Trigger>) -> Bool {
  every file: Text {
    files.has(file)
      == @ever_names(file, @outputs.filter(it => it.varies_by_trigger(@platform)), triggers)
  }
}

// Returns the names that its outputs have under the triggers that don't skip it. It leaves out the
// outputs that have the same name under every trigger.
fn Job.varying_outputs(self, triggers: Map<Text, Trigger>) -> List<Text> {
  claim @has_varying_outputs(result, triggers)

  varying = @outputs.filter(phrase => phrase.varies_by_trigger(@platform))
  if varying.is_empty() { return [] }
  var files = Set<Text>()
  for _, trigger in triggers {
    invariant every file: Text {
      files.has(file) == any name, done in triggers {
        not _rest.has(name) and @is_selected_by(done) and is_among(file, varying, @scope(done))
      }
    }

    scope = @scope(trigger)
    if @is_selected(scope) { files.extend(files_named(varying, scope)) }
  }

  files.keys()
}

spec fn Job.hides_no_file(self, trigger: Trigger) -> Bool {
  scope = @scope(trigger)
  if @is_selected_by(trigger) {
    every phrase in @inputs + @optional_inputs + @outputs + @modified {
      file_names.covers_its_contents(phrase.reads_as(scope))
    }
  }
}

fn Job.check_files(self, trigger: Trigger) {
  claim succeeds == @hides_no_file(trigger)

  scope = @scope(trigger)
  if not @is_selected(scope) { return }
  for phrase in @inputs { @check_file(phrase, scope, trigger) }
  for phrase in @optional_inputs { @check_file(phrase, scope, trigger) }
  for phrase in @outputs { @check_file(phrase, scope, trigger) }
  for phrase in @modified { @check_file(phrase, scope, trigger) }
}

fn Job.check_file(self, phrase: Phrase, scope: Scope, trigger: Trigger) {
  claim succeeds == file_names.covers_its_contents(phrase.reads_as(scope))

  name = phrase.fill(scope)
  if file_names.is_too_wide(name) {
    cause = "`{phrase.as_written()}` is `{file_names.normalize(name)}` for {@name}"
    fail Mistake { line: phrase.line, message: "{cause} on {trigger.name}, and {words.too_wide}" }
  }
}

// There's one job for each block on each platform that it runs on, with the lines of that block.
pub spec fn are_jobs_of(jobs: [Job], blocks: Map<Text, Block>) -> Bool {
  every name, block in blocks {
    every platform: Platform {
      if runs_on(block, platform) {
        any job in jobs { job.block == name and job.platform == platform }
      }
    }
  }
    and every i in 0..jobs.size {
      every j in 0..i {
        jobs[i].block != jobs[j].block or jobs[i].platform != jobs[j].platform
      }
    }
    and every job in jobs {
      blocks.get(job.block) is some(block)
        and runs_on(block, job.platform)
        and job.has_lines_of(block)
        and are_meant_by(job.needs, block.needs, job.platform, jobs)
        and are_meant_by(job.after, block.after, job.platform, jobs)
        and are_meant_by(job.tests, block.tests, job.platform, jobs)
    }
}

spec fn Job.has_lines_of(self, block: Block) -> Bool {
  @line == block.line
    and identical(@conditions, block.conditions.map(when => when.condition))
    and identical(@inputs, block.inputs)
    and identical(@optional_inputs, block.optional_inputs)
    and identical(@outputs, block.outputs)
    and identical(@modified, block.modified)
}

// The targets are all the jobs that the references mean, and each reference means at least one.
spec fn are_meant_by(
  targets: [Size],
  references: [Reference],
  from: Platform,
  jobs: [Job],
) -> Bool {
  every at: Size {
    targets.has(at)
      == (at < jobs.size and any reference in references { means(reference, from, jobs[at]) })
  }
    and every reference in references {
      any job in jobs { means(reference, from, job) }
    }
}

spec fn means(reference: Reference, from: Platform, job: Job) -> Bool {
  job.block == reference.job and chooses(reference, from, job.platform)
}

fn expand_all(blocks: Map<Text, Block>) -> List<Job> {
  claim if succeeds { are_jobs_of(result, blocks) }

  order = block_order.sort(blocks, "jobs wait for each other", awaited_names)

  // A deployment can name a test that comes after it, so every job gets its position first.
  families = lay_out(order, blocks)

  var jobs = List<Job>()
  for done, name in order {
    invariant jobs.size == end_of(order[..done], families)
    invariant every earlier in order[..done] { holds_family(jobs, earlier, families) }

    // Each job lands at the position that the links to it were given.
    invariant every at, job in jobs { is_placed(job, at, blocks, families) }

    jobs += expand(name, blocks[name], families)
  }

  proof placed_jobs_are_exact(jobs, blocks, families)
  jobs
}

fn lay_out(order: [Text], blocks: Map<Text, Block>) -> Map<Text, Family> {
  proved require order.all_distinct(name => name)
  claim if succeeds { are_laid_out(result, order, blocks) }

  chosen_by = axes_by_job(blocks)
  var families = Map<Text, Family>(), count: Size = 0
  for done, name in order {
    invariant are_laid_out(families, order[..done], blocks)
    invariant count == end_of(order[..done], families)

    family = Family(count, platforms.of(blocks[name]), chosen_by.get(name) else [])
    count += family.platforms.size
    families[name] = family
  }

  families
}

// Returns the axes of each reference, under the name of the job that it refers to.
fn axes_by_job(blocks: Map<Text, Block>) -> Map<Text, List<Axes>> {
  var found = Map<Text, List<Axes>>()
  for _, block in blocks {
    for reference in block.needs + block.after + block.tests {
      found.get_or_insert(reference.job, []).push(links.axes_of(reference))
    }
  }

  found
}

fn expand(name: Text, block: Block, families: Map<Text, Family>) -> List<Job> {
  claim if succeeds {
    families.get(name) is some(family)
      and result.size == family.platforms.size
      and every at, job in result {
        job.block == name
          and identical(job.platform, family.platforms[at])
          and job.is_made_from(block, families)
      }
  }

  var jobs = List<Job>()
  for done, platform in families[name].platforms {
    invariant jobs.size == done

    job = Job {
      name: platforms.job_name(name, platform),
      block: name,
      line: block.line,
      platform,
      conditions: block.conditions.map(when => when.condition),
      needs: links.follow(block.needs, platform, families),
      after: links.follow(block.after, platform, families),
      tests: links.follow(block.tests, platform, families),
      inputs: block.inputs,
      optional_inputs: block.optional_inputs,
      outputs: block.outputs,
      modified: block.modified,
    }

    jobs.push(job)
  }

  jobs
}

// Each task is its job as it is under this trigger.
pub spec fn Pipeline.has_tasks(self, trigger: Trigger, tasks: [Task]) -> Bool {
  opaque

  tasks.size == @jobs.size and every at, job in @jobs {
    job.becomes(tasks[at], trigger) and job.misses(tasks[at], trigger, @triggers)
  }
}

// A skipped job counts for its outputs' names under each trigger that doesn't skip it, and for
// those that they have here, of which the blank ones are kept apart.
spec fn Job.misses(self, task: Task, trigger: Trigger, triggers: Map<Text, Trigger>) -> Bool {
  scope = @scope(trigger)
  task.is_selected or every file: Text {
    task.missed_outputs.has(file)
        == (@ever_names(file, @outputs, triggers)
          or is_among(file, @outputs.filter(it => not it.is_blank(scope)), scope))
      and task.blank_outputs.has(file)
        == is_among(file, @outputs.filter(it => it.is_blank(scope)), scope)
  }
}

spec fn Job.becomes(self, task: Task, trigger: Trigger) -> Bool {
  scope = @scope(trigger)
  task.is_selected == @is_selected_by(trigger)
    and task.needs == @needs
    and task.after == @after
    and task.tests == @tests
    and task.inputs.all_distinct(input => input)
    and @reads(task.inputs, scope)
    and @may_read(task.inputs, scope)
    and @reads_blank(task.blank_inputs, scope)
    and are_named_by(task.outputs, @outputs, scope)
}

// The required inputs. A name that's both an input and modified counts once, as modified.
spec fn Job.reads(self, inputs: [Input], scope: Scope) -> Bool {
  every phrase in @inputs {
    any input in inputs { @reads_as(phrase, input, scope) }
  }
    and every phrase in @modified {
      any input in inputs {
        input is :modified(file) and file == file_names.spelling(phrase.reads_as(scope))
      }
    }
    and every input in inputs {
      not is_required(input)
        or (input is :modified(file) and is_among(file, @modified, scope))
        or any phrase in @inputs { @reads_as(phrase, input, scope) }
    }
}

spec fn Job.reads_as(self, phrase: Phrase, input: Input, scope: Scope) -> Bool {
  input.name() == file_names.spelling(phrase.reads_as(scope)) and match input {
    :plain(file) => not phrase.has_wildcard() and not is_among(file, @modified, scope)
    :modified(file) => not phrase.has_wildcard() and is_among(file, @modified, scope)
    :pattern(_) => phrase.has_wildcard()
    :optional(_) | :optional_pattern(_) => false
  }
}

// The optional inputs. A name that's also required counts once, as required.
spec fn Job.may_read(self, inputs: [Input], scope: Scope) -> Bool {
  every phrase in @optional_inputs {
    any input in inputs { stands_for(input, phrase, scope) }
  }
    and every input in inputs {
      is_required(input) or any phrase in @optional_inputs { stands_for(input, phrase, scope) }
    }
    and every input in inputs {
      match input {
        :optional(file) => not inputs.has(:plain(file)) and not inputs.has(:modified(file))
        :optional_pattern(pattern) => not inputs.has(:pattern(pattern))
        else => true
      }
    }
}

spec fn stands_for(input: Input, phrase: Phrase, scope: Scope) -> Bool {
  input.name() == file_names.spelling(phrase.reads_as(scope))
    and phrase.has_wildcard() == (input is :pattern(_) | :optional_pattern(_))
}

// The names on its `input` and `modifies` lines that are spelled with an empty trigger variable.
spec fn Job.reads_blank(self, inputs: Set<Input>, scope: Scope) -> Bool {
  blank = (@inputs + @modified).filter(phrase => phrase.is_blank(scope))
  every phrase in blank {
    any input in inputs { @reads_as(phrase, input, scope) }
  }
    and every input in inputs {
      any phrase in blank { @reads_as(phrase, input, scope) }
    }
}

spec fn is_among(file: Text, phrases: [Phrase], scope: Scope) -> Bool {
  any phrase in phrases { file == file_names.spelling(phrase.reads_as(scope)) }
}

spec fn are_named_by(files: [Text], phrases: [Phrase], scope: Scope) -> Bool {
  files.all_distinct(file => file)
    and every phrase in phrases {
      any file in files { file == file_names.spelling(phrase.reads_as(scope)) }
    }
    and every file in files {
      any phrase in phrases { file == file_names.spelling(phrase.reads_as(scope)) }
    }
}

pub fn Pipeline.schedule_for(self, trigger: Trigger) -> Schedule {
  claim @has_tasks(trigger, result.tasks)

  Schedule(List.filled_by(@jobs.size, at => @task(at, trigger)))
}

fn Pipeline.task(self, at: Size, trigger: Trigger) -> Task {
  claim @jobs[at].becomes(result, trigger) and @jobs[at].misses(result, trigger, @triggers)

  job = @jobs[at]
  var task = job.under(trigger)
  if task.is_selected { return task }

  scope = job.scope(trigger)
  var full = task.outputs
  if job.outputs.any(it => it.is_blank(scope)) {
    full = files_named(job.outputs.filter(it => not it.is_blank(scope)), scope)
    task.blank_outputs = files_named(job.outputs.filter(it => it.is_blank(scope)), scope)
  }

  proof varying_outputs_suffice(job, trigger, @triggers, full, @varying_outputs[at])
  task.missed_outputs = full + @varying_outputs[at]
  task
}

fn Job.under(self, trigger: Trigger) -> Task {
  claim @becomes(result, trigger) and result.blank_outputs.is_empty()

  scope = @scope(trigger)
  Task {
    is_selected: @is_selected(scope),
    needs: @needs,
    after: @after,
    tests: @tests,
    inputs: @inputs_under(scope),
    blank_inputs: @blank_inputs(scope),
    outputs: files_named(@outputs, scope),
  }
}

fn Job.inputs_under(self, scope: Scope) -> List<Input> {
  claim @reads(result, scope) and @may_read(result, scope) and result.all_distinct(input => input)

  modified = files_named(@modified, scope)
  modified_set = Set.of(modified)
  prove every file: Text { modified_set.has(file) == is_among(file, @modified, scope) }
  listed = @inputs.map(phrase => input_named(phrase, scope, modified_set))
  prove every at, phrase in @inputs { @reads_as(phrase, listed[at], scope) }
  rewritten = modified.map(file => Input.modified(file))
  prove every file in modified { rewritten.has(:modified(file)) }
  all = listed + rewritten
  prove @reads(all, scope)
  var inputs = Set.of(all)
  optional = @optional_inputs.map(phrase => optional_named(phrase, scope, inputs))
  prove every at, phrase in @optional_inputs { stands_for(optional[at], phrase, scope) }
  prove every input in optional { is_required(input) == all.has(input) }
  inputs.extend(optional)
  inputs.keys()
}

fn Job.blank_inputs(self, scope: Scope) -> Set<Input> {
  claim @reads_blank(result, scope)

  if not @inputs.any(it => it.is_blank(scope)) and not @modified.any(it => it.is_blank(scope)) {
    return Set()
  }

  blank = (@inputs + @modified).filter(phrase => phrase.is_blank(scope))
  modified = Set.of(files_named(@modified, scope))
  prove every file: Text { modified.has(file) == is_among(file, @modified, scope) }
  named = blank.map(phrase => input_named(phrase, scope, modified))
  prove every at, phrase in blank { @reads_as(phrase, named[at], scope) }
  Set.of(named)
}

// A name that's already required stays so, and counts once.
fn optional_named(phrase: Phrase, scope: Scope, required: Set<Input>) -> Input {
  if phrase.has_wildcard() {
    pattern = Pattern(phrase, scope)
    if required.has(:pattern(pattern)) { return :pattern(pattern) }
    return :optional_pattern(pattern)
  }

  file = file_names.normalize(phrase.fill(scope))
  if required.has(:modified(file)) { return :modified(file) }
  if required.has(:plain(file)) { :plain(file) } else { :optional(file) }
}

fn input_named(phrase: Phrase, scope: Scope, modified: Set<Text>) -> Input {
  if phrase.has_wildcard() { return :pattern(Pattern(phrase, scope)) }
  file = file_names.normalize(phrase.fill(scope))
  if modified.has(file) { :modified(file) } else { :plain(file) }
}

fn files_named(phrases: [Phrase], scope: Scope) -> List<Text> {
  claim are_named_by(result, phrases, scope)

  Set.of(phrases.map(phrase => file_names.normalize(phrase.fill(scope)))).keys()
}

fn awaited_names(block: Block) -> List<Text> {
  (block.needs + block.after).map(reference => reference.job)
}
