// A misspelled name could quietly switch a job off, so each name that a job uses has to be known.
import ./conditions { Comparison, makes_comparison }
import ./source { Block, Reference, Source, When }
import ./variables { Phrase, trigger_variable }
import ./words { Mistake }

pub spec fn are_known(written: Source, block: Block) -> Bool {
  every axis in block.axes { not is_set_by_a_trigger(written, axis.name) }
    and every reference in block.needs + block.after + block.tests {
      is_known_reference(written, block, reference)
    }
    and every file in block.inputs + block.outputs { is_known_file(written, block, file) }
    and every when in block.conditions { is_known_condition(written, block, when) }
}

spec fn is_set_by_a_trigger(written: Source, name: Text) -> Bool {
  any _, trigger in written.triggers { trigger.variables.has(name) }
}

spec fn is_axis(block: Block, name: Text) -> Bool {
  any axis in block.axes { axis.name == name }
}

// Any `matrix` line in the file counts, so a shared template can mention a platform that only some
// of its jobs have.
spec fn is_axis_value(written: Source, name: Text, value: Text) -> Bool {
  any block in written.templates.values() + written.jobs.values() {
    any axis in block.axes { axis.name == name and axis.values.has(value) }
  }
}

spec fn is_variable(written: Source, block: Block, name: Text) -> Bool {
  is_axis(block, name) or is_set_by_a_trigger(written, name)
}

// Links are the same under every trigger, so they can't use a trigger's variables.
spec fn is_known_reference(written: Source, block: Block, reference: Reference) -> Bool {
  written.jobs.has(reference.job) and every _, choice in reference.choices {
    every name: Text {
      if choice.mentions(name) { is_axis(block, name) }
    }
  }
}

spec fn is_known_file(written: Source, block: Block, file: Phrase) -> Bool {
  every name: Text {
    if file.mentions(name) { is_variable(written, block, name) }
  }
}

spec fn is_known_condition(written: Source, block: Block, when: When) -> Bool {
  every comparison: Comparison {
    if makes_comparison(when.condition, comparison) {
      is_variable(written, block, comparison.variable)
        and if comparison.variable == "trigger" and comparison.operator is :equals | :differs {
          written.triggers.has(comparison.value)
        }
        and if is_axis(block, comparison.variable) and comparison.operator is :equals | :differs {
          is_axis_value(written, comparison.variable, comparison.value)
        }
    }
  }
}

pub fn check(written: Source, block: Block) {
  claim succeeds == are_known(written, block)

  for axis in block.axes {
    if written.sets_variable(axis.name) {
      fail Mistake { line: axis.line, message: "{axis.name} is already a trigger's variable" }
    }
  }

  for reference in block.needs + block.after + block.tests {
    check_reference(written, block, reference)
  }

  for file in block.inputs + block.outputs { check_file(written, block, file) }
  for when in block.conditions { check_condition(written, block, when) }
}

fn check_reference(written: Source, block: Block, reference: Reference) {
  claim succeeds == is_known_reference(written, block, reference)

  if not written.jobs.has(reference.job) {
    fail Mistake { line: reference.line, message: "there's no job named {reference.job}" }
  }

  for _, choice in reference.choices {
    for name in choice.variable_names() {
      if not block.has_axis(name) {
        fail Mistake { line: reference.line, message: "{block.name} has no axis named {name}" }
      }
    }
  }
}

fn check_file(written: Source, block: Block, file: Phrase) {
  claim succeeds == is_known_file(written, block, file)

  for name in file.variable_names() { check_variable(written, block, name, file.line) }
}

fn check_condition(written: Source, block: Block, when: When) {
  claim succeeds == is_known_condition(written, block, when)

  for comparison in when.condition.comparisons() {
    check_variable(written, block, comparison.variable, when.line)
    names_trigger = comparison.variable == trigger_variable and comparison.operator != :matches
    if names_trigger and not written.triggers.has(comparison.value) {
      fail Mistake { line: when.line, message: "there's no trigger named {comparison.value}" }
    }
  }
}

fn check_variable(written: Source, block: Block, name: Text, line: Int) {
  claim succeeds == is_variable(written, block, name)

  if not block.has_axis(name) and not written.sets_variable(name) {
    fail Mistake { line, message: "no trigger sets {name}, and it isn't an axis of {block.name}" }
  }
}
