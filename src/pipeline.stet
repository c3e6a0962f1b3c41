// Checks the names that a pipeline file uses, and turns its blocks into the jobs that can run.
import graph
import ./conditions { Condition }
import ./file_names
import ./schedule { Schedule, Task }
import ./source { Block, Reference, Source, Trigger }
import ./variables { Phrase, Variables, trigger_variable }
import ./words { Mistake }

// Jobs refer to each other by their positions in the pipeline.
pub data Job {
  name: Text,
  line: Int,
  conditions: List<Condition>,
  needs: List<Size>,
  after: List<Size>,
  tests: List<Size>,
  inputs: List<Phrase>,
  outputs: List<Phrase>,
}

// Each job comes after those that it waits for.
pub data Pipeline { triggers: Map<Text, Trigger>, jobs: List<Job> }

pub fn read(text: Str) -> Pipeline {
  written = source.parse(text)
  for _, block in written.jobs { check_names(written, block) }

  order = wait_order(written.jobs)
  var positions = Map<Text, Size>()
  for at, name in order { positions[name] = at }

  jobs = order.map(name => {
    block = written.jobs[name]
    Job {
      name,
      line: block.line,
      conditions: block.conditions.map(when => when.condition),
      needs: resolve(block.needs, positions),
      after: resolve(block.after, positions),
      tests: resolve(block.tests, positions),
      inputs: block.inputs,
      outputs: block.outputs,
    }
  })

  Pipeline { triggers: written.triggers, jobs }
}

pub fn Pipeline.schedule_for(self, trigger: Trigger) -> Schedule {
  Schedule(@jobs.map(job => Task {
    is_selected: job.conditions.all(condition => condition.holds(trigger.variables)),
    needs: job.needs,
    after: job.after,
    tests: job.tests,
    inputs: files_named(job.inputs, trigger.variables),
    outputs: files_named(job.outputs, trigger.variables),
  }))
}

fn files_named(phrases: [Phrase], values: Variables) -> List<Text> {
  Set.of(phrases.map(phrase => file_names.normalize(phrase.fill(values)))).keys()
}

// Returns the names of the blocks, each after those that it waits for.
fn wait_order(blocks: Map<Text, Block>) -> List<Text> {
  var waits = List<(Text, Text)>()
  for name, block in blocks {
    for reference in block.needs + block.after { waits.push((name, reference.job)) }
  }

  match graph.dependency_order(blocks.keys(), waits) {
    :sorted(names) => names
    :cycle(names) => fail Mistake {
      line: blocks[names[0]].line,
      message: "jobs wait for each other in a circle: {names.join(" -> ")} -> {names[0]}",
    }
  }
}

fn resolve(references: [Reference], positions: Map<Text, Size>) -> List<Size> {
  Set.of(references.map(reference => positions[reference.job])).keys()
}

// A misspelled name would quietly switch a job off, so each one has to be known.
fn check_names(written: Source, block: Block) {
  for reference in block.needs + block.after + block.tests {
    if not written.jobs.has(reference.job) {
      fail Mistake { line: reference.line, message: "there's no job named {reference.job}" }
    }
  }

  for file in block.inputs + block.outputs {
    for name in file.variable_names() { check_variable(written, name, file.line) }
  }

  for when in block.conditions {
    for comparison in when.condition.comparisons() {
      check_variable(written, comparison.variable, when.line)
      names_trigger = comparison.variable == trigger_variable and comparison.operator != :matches
      if names_trigger and not written.triggers.has(comparison.value) {
        fail Mistake { line: when.line, message: "there's no trigger named {comparison.value}" }
      }
    }
  }
}

fn check_variable(written: Source, name: Str, line: Int) {
  if not written.sets_variable(name) { fail Mistake { line, message: "no trigger sets {name}" } }
}
