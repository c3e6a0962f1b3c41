// Checks the names that a pipeline file uses, and turns its blocks into the jobs that can run.
import ./conditions { Condition }
import ./source { Block, Source, Trigger }
import ./variables { trigger_variable }
import ./words { Mistake }

pub data Job { name: Text, line: Int, conditions: List<Condition> }

pub data Pipeline { triggers: Map<Text, Trigger>, jobs: List<Job> }

pub fn read(text: Str) -> Pipeline {
  written = source.parse(text)
  var jobs = List<Job>()
  for _, block in written.jobs {
    check_names(written, block)
    conditions = block.conditions.map(when => when.condition)
    jobs.push(Job { name: block.name, line: block.line, conditions })
  }

  Pipeline { triggers: written.triggers, jobs }
}

// Returns whether the job's own conditions let it run.
pub fn Job.is_selected(self, trigger: Trigger) -> Bool {
  @conditions.all(condition => condition.holds(trigger.variables))
}

// A misspelled name would quietly switch a job off, so each one has to be known.
fn check_names(written: Source, block: Block) {
  for when in block.conditions {
    for comparison in when.condition.comparisons() {
      check_variable(written, comparison.variable, when.line)
      names_trigger = comparison.variable == trigger_variable and comparison.operator != :matches
      if names_trigger and not written.triggers.has(comparison.value) {
        fail Mistake { line: when.line, message: "there's no trigger named {comparison.value}" }
      }
    }
  }
}

fn check_variable(written: Source, name: Str, line: Int) {
  if not written.sets_variable(name) { fail Mistake { line, message: "no trigger sets {name}" } }
}
