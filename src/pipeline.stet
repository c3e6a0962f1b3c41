// Expands the blocks of a pipeline file into the jobs that can run, and links them together.
import ./block_order
import ./conditions { Condition, is_met }
import ./file_names
import ./links { Family, Link }
import ./names
import ./platforms { Platform }
import ./schedule { Schedule, Task }
import ./source { Block, Reference, Trigger }
import ./templates
import ./variables { Phrase, Scope }

// A job on one of its platforms. Jobs refer to each other by their positions in the pipeline.
pub data Job {
  name: Text,
  line: Int,
  platform: Platform,
  conditions: List<Condition>,
  needs: List<Size>,
  after: List<Size>,
  tests: List<Size>,
  inputs: List<Phrase>,
  outputs: List<Phrase>,
}

// Each job comes after those that it waits for.
pub data Pipeline { triggers: Map<Text, Trigger>, jobs: List<Job> }

pub fn read(text: Str) -> Pipeline {
  var written = source.parse(text)
  templates.apply(edit written)
  for _, block in written.jobs { names.check(written, block) }

  // A deployment can name a test that comes after it, so every job gets its position first.
  var families = Map<Text, Family>(), count: Size = 0
  for name in block_order.sort(written.jobs, "jobs wait for each other", awaited_names) {
    family = Family { first: count, platforms: platforms.of(written.jobs[name]) }
    count += family.platforms.size
    families[name] = family
  }

  var jobs = List<Job>()
  for name, _ in families { jobs += expand(written.jobs[name], families) }
  Pipeline { triggers: written.triggers, jobs }
}

fn expand(block: Block, families: Map<Text, Family>) -> List<Job> {
  needs = link_all(block.needs, families)
  after = link_all(block.after, families)
  tests = link_all(block.tests, families)
  families[block.name].platforms.map(platform => Job {
    name: platforms.job_name(block.name, platform),
    line: block.line,
    platform,
    conditions: block.conditions.map(when => when.condition),
    needs: links.follow(needs, platform),
    after: links.follow(after, platform),
    tests: links.follow(tests, platform),
    inputs: block.inputs,
    outputs: block.outputs,
  })
}

fn link_all(references: [Reference], families: Map<Text, Family>) -> List<Link> {
  references.map(reference => Link(reference, families[reference.job]))
}

// Each task is its job as it is under this trigger.
pub spec fn Pipeline.has_tasks(self, trigger: Trigger, tasks: [Task]) -> Bool {
  tasks.size == @jobs.size and every at, job in @jobs { job.becomes(tasks[at], trigger) }
}

spec fn Job.becomes(self, task: Task, trigger: Trigger) -> Bool {
  scope = Scope { axes: @platform, trigger: trigger.variables }
  task.is_selected == every condition in @conditions { is_met(condition, scope) }
    and task.needs == @needs
    and task.after == @after
    and task.tests == @tests
    and are_named_by(task.inputs, @inputs, scope)
    and are_named_by(task.outputs, @outputs, scope)
}

spec fn are_named_by(files: [Text], phrases: [Phrase], scope: Scope) -> Bool {
  files.all_distinct(file => file)
    and every phrase in phrases {
      any file in files { file == file_names.spelling(phrase.reads_as(scope)) }
    }
    and every file in files {
      any phrase in phrases { file == file_names.spelling(phrase.reads_as(scope)) }
    }
}

pub fn Pipeline.schedule_for(self, trigger: Trigger) -> Schedule {
  claim @has_tasks(trigger, result.tasks)

  Schedule(@jobs.map(job => job.under(trigger)))
}

fn Job.under(self, trigger: Trigger) -> Task {
  claim @becomes(result, trigger)

  scope = Scope { axes: @platform, trigger: trigger.variables }
  Task {
    is_selected: @conditions.all(condition => condition.holds(scope)),
    needs: @needs,
    after: @after,
    tests: @tests,
    inputs: files_named(@inputs, scope),
    outputs: files_named(@outputs, scope),
  }
}

fn files_named(phrases: [Phrase], scope: Scope) -> List<Text> {
  claim are_named_by(result, phrases, scope)

  Set.of(phrases.map(phrase => file_names.normalize(phrase.fill(scope)))).keys()
}

fn awaited_names(block: Block) -> List<Text> {
  (block.needs + block.after).map(reference => reference.job)
}
