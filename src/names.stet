// A misspelled name could quietly switch a job off, so each name that a job uses has to be known.
import ./source { Block, Source }
import ./variables { trigger_variable }
import ./words { Mistake }

pub fn check(written: Source, block: Block) {
  for axis in block.axes {
    if written.sets_variable(axis.name) {
      fail Mistake { line: axis.line, message: "{axis.name} is already a trigger's variable" }
    }
  }

  for reference in block.needs + block.after + block.tests {
    if not written.jobs.has(reference.job) {
      fail Mistake { line: reference.line, message: "there's no job named {reference.job}" }
    }

    // Links are the same under every trigger, so they can't use a trigger's variables.
    for name in reference.choices.values().flat_map(choice => choice.variable_names()) {
      if not block.has_axis(name) {
        fail Mistake { line: reference.line, message: "{block.name} has no axis named {name}" }
      }
    }
  }

  for file in block.inputs + block.outputs {
    for name in file.variable_names() { check_variable(written, block, name, file.line) }
  }

  for when in block.conditions {
    for comparison in when.condition.comparisons() {
      check_variable(written, block, comparison.variable, when.line)
      names_trigger = comparison.variable == trigger_variable and comparison.operator != :matches
      if names_trigger and not written.triggers.has(comparison.value) {
        fail Mistake { line: when.line, message: "there's no trigger named {comparison.value}" }
      }
    }
  }
}

fn check_variable(written: Source, block: Block, name: Str, line: Int) {
  if not block.has_axis(name) and not written.sets_variable(name) {
    fail Mistake { line, message: "no trigger sets {name}, and it isn't an axis of {block.name}" }
  }
}
