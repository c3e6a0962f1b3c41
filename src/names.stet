// A misspelled name could quietly switch a job off, so each name that a job uses has to be known.
import ./axis_values { AxisValues }
import ./compared_values
import ./conditions { Comparison, makes_comparison }
import ./source { Block, Reference, Source, When }
import ./variables { Phrase }
import ./words { Mistake }

pub spec fn are_known(written: Source, known: AxisValues, block: Block) -> Bool {
  every axis in block.axes { not is_set_by_a_trigger(written, axis.name) }
    and every reference in block.needs + block.after + block.tests {
      is_known_reference(written, block, reference)
    }
    and every file in block.inputs + block.optional_inputs + block.outputs + block.modified {
      is_known_file(written, block, file)
    }
    and every when in block.conditions { is_known_condition(written, known, block, when) }
}

spec fn is_set_by_a_trigger(written: Source, name: Text) -> Bool {
  any _, trigger in written.triggers { trigger.variables.has(name) }
}

spec fn is_axis(block: Block, name: Text) -> Bool {
  any axis in block.axes { axis.name == name }
}

spec fn is_variable(written: Source, block: Block, name: Text) -> Bool {
  is_axis(block, name) or is_set_by_a_trigger(written, name)
}

// Links are the same under every trigger, so they can't use a trigger's variables.
spec fn is_known_reference(written: Source, block: Block, reference: Reference) -> Bool {
  written.jobs.has(reference.job) and every _, choice in reference.choices {
    every name: Text {
      if choice.mentions(name) { is_axis(block, name) }
    }
  }
}

spec fn is_known_file(written: Source, block: Block, file: Phrase) -> Bool {
  every name: Text {
    if file.mentions(name) { is_variable(written, block, name) }
  }
}

spec fn is_known_condition(written: Source, known: AxisValues, block: Block, when: When) -> Bool {
  every comparison: Comparison {
    if makes_comparison(when.condition, comparison) {
      is_variable(written, block, comparison.variable)
        and compared_values.is_known(written, known, block, comparison)
    }
  }
}

pub fn check(written: Source, known: AxisValues, block: Block) {
  claim succeeds == are_known(written, known, block)

  for axis in block.axes {
    if written.sets_variable(axis.name) {
      fail Mistake { line: axis.line, message: "{axis.name} is already a trigger's variable" }
    }
  }

  for reference in block.needs + block.after + block.tests {
    check_reference(written, block, reference)
  }

  for file in block.inputs + block.optional_inputs + block.outputs + block.modified {
    check_file(written, block, file)
  }

  for when in block.conditions { check_condition(written, known, block, when) }
}

fn check_reference(written: Source, block: Block, reference: Reference) {
  claim succeeds == is_known_reference(written, block, reference)

  if not written.jobs.has(reference.job) {
    fail Mistake { line: reference.line, message: "there's no job named {reference.job}" }
  }

  for _, choice in reference.choices {
    for name in choice.variable_names() {
      if not block.has_axis(name) {
        fail Mistake { line: reference.line, message: "{block.name} has no axis named {name}" }
      }
    }
  }
}

fn check_file(written: Source, block: Block, file: Phrase) {
  claim succeeds == is_known_file(written, block, file)

  for name in file.variable_names() { check_variable(written, block, name, file.line) }
}

fn check_condition(written: Source, known: AxisValues, block: Block, when: When) {
  claim succeeds == is_known_condition(written, known, block, when)

  for comparison in when.condition.comparisons() {
    check_variable(written, block, comparison.variable, when.line)
    compared_values.check(written, known, block, comparison, when.line)
  }
}

fn check_variable(written: Source, block: Block, name: Text, line: Int) {
  claim succeeds == is_variable(written, block, name)

  if not block.has_axis(name) and not written.sets_variable(name) {
    fail Mistake { line, message: "no trigger sets {name}, and it isn't an axis of {block.name}" }
  }
}
