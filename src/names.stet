// A misspelled name could quietly switch a job off, so each name that a job uses has to be known.
import ./conditions { Comparison, has_foreign_mark, makes_comparison }
import ./source { Block, Reference, Source, When }
import ./variables { Phrase, trigger_variable }
import ./words { Mistake }

// Pairs of an axis's name and a value that a `matrix` line gives it.
pub type AxisValues = Set<(Text, Text)>

pub spec fn are_known(written: Source, known: AxisValues, block: Block) -> Bool {
  every axis in block.axes { not is_set_by_a_trigger(written, axis.name) }
    and every reference in block.needs + block.after + block.tests {
      is_known_reference(written, block, reference)
    }
    and every file in block.inputs + block.optional_inputs + block.outputs + block.modified {
      is_known_file(written, block, file)
    }
    and every when in block.conditions { is_known_condition(written, known, block, when) }
}

spec fn is_set_by_a_trigger(written: Source, name: Text) -> Bool {
  any _, trigger in written.triggers { trigger.variables.has(name) }
}

spec fn is_axis(block: Block, name: Text) -> Bool {
  any axis in block.axes { axis.name == name }
}

spec fn is_variable(written: Source, block: Block, name: Text) -> Bool {
  is_axis(block, name) or is_set_by_a_trigger(written, name)
}

// Links are the same under every trigger, so they can't use a trigger's variables.
spec fn is_known_reference(written: Source, block: Block, reference: Reference) -> Bool {
  written.jobs.has(reference.job) and every _, choice in reference.choices {
    every name: Text {
      if choice.mentions(name) { is_axis(block, name) }
    }
  }
}

spec fn is_known_file(written: Source, block: Block, file: Phrase) -> Bool {
  every name: Text {
    if file.mentions(name) { is_variable(written, block, name) }
  }
}

spec fn is_known_condition(written: Source, known: AxisValues, block: Block, when: When) -> Bool {
  every comparison: Comparison {
    if makes_comparison(when.condition, comparison) {
      is_variable(written, block, comparison.variable)
        and if comparison.variable == "trigger" and comparison.operator is :equals | :differs {
          written.triggers.has(comparison.value)
        }
        and if is_axis(block, comparison.variable) and comparison.operator is :equals | :differs {
          known.has((comparison.variable, comparison.value))
        }
        and if has_foreign_mark(comparison) { fits_a_given_value(written, known, comparison) }
    }
  }
}

spec fn fits_a_given_value(written: Source, known: AxisValues, comparison: Comparison) -> Bool {
  any _, trigger in written.triggers {
    trigger.variables.get(comparison.variable) is some(value) and comparison.fits(value)
  } or any pair in known { pair.0 == comparison.variable and comparison.fits(pair.1) }
}

// Any `matrix` line in the file counts, so a shared template can mention a platform that only some
// of its jobs have.
pub fn axis_values(written: Source) -> AxisValues {
  claim every pair: (Text, Text) {
    result.has(pair)
      == (any _, template in written.templates { gives(template, pair) }
        or any _, job in written.jobs { gives(job, pair) })
  }

  var known = AxisValues()
  for _, template in written.templates { add_axis_values(edit known, template) }
  for _, job in written.jobs { add_axis_values(edit known, job) }

  known
}

pub spec fn gives(block: Block, pair: (Text, Text)) -> Bool {
  any axis in block.axes { axis.name == pair.0 and axis.values.has(pair.1) }
}

pub fn add_axis_values(edit known: AxisValues, block: Block) {
  claim every pair: (Text, Text) {
    known.has(pair) == ((old known).has(pair) or gives(block, pair))
  }

  for axis in block.axes { known.extend(axis.values.map(value => (axis.name, value))) }
}

pub fn check(written: Source, known: AxisValues, block: Block) {
  claim succeeds == are_known(written, known, block)

  for axis in block.axes {
    if written.sets_variable(axis.name) {
      fail Mistake { line: axis.line, message: "{axis.name} is already a trigger's variable" }
    }
  }

  for reference in block.needs + block.after + block.tests {
    check_reference(written, block, reference)
  }

  for file in block.inputs + block.optional_inputs + block.outputs + block.modified {
    check_file(written, block, file)
  }

  for when in block.conditions { check_condition(written, known, block, when) }
}

fn check_reference(written: Source, block: Block, reference: Reference) {
  claim succeeds == is_known_reference(written, block, reference)

  if not written.jobs.has(reference.job) {
    fail Mistake { line: reference.line, message: "there's no job named {reference.job}" }
  }

  for _, choice in reference.choices {
    for name in choice.variable_names() {
      if not block.has_axis(name) {
        fail Mistake { line: reference.line, message: "{block.name} has no axis named {name}" }
      }
    }
  }
}

fn check_file(written: Source, block: Block, file: Phrase) {
  claim succeeds == is_known_file(written, block, file)

  for name in file.variable_names() { check_variable(written, block, name, file.line) }
}

fn check_condition(written: Source, known: AxisValues, block: Block, when: When) {
  claim succeeds == is_known_condition(written, known, block, when)

  for comparison in when.condition.comparisons() {
    (name, value) = (comparison.variable, comparison.value)
    check_variable(written, block, name, when.line)
    is_exact = comparison.operator != :matches
    if is_exact and name == trigger_variable and not written.triggers.has(value) {
      fail Mistake { line: when.line, message: "there's no trigger named {value}" }
    }

    if is_exact and block.has_axis(name) and not known.has((name, value)) {
      message = "no `matrix` line gives {name} the value {words.as_written(value)}"
      fail Mistake { line: when.line, message }
    }

    if comparison.has_foreign_mark() { check_marks(written, known, comparison, when.line) }
  }
}

// The marks are taken as ordinary characters, which can only be meant if some value has them.
fn check_marks(written: Source, known: AxisValues, comparison: Comparison, line: Int) {
  claim succeeds == fits_a_given_value(written, known, comparison)

  name = comparison.variable
  is_given = written.triggers.any(
    (_, trigger) => trigger.variables.get(name) is some(value) and comparison.fits(value)
  ) or known.any(pair => pair.0 == name and comparison.fits(pair.1))
  if is_given { return }

  cause = if comparison.operator == :matches {
    "only `*` and `?` are special in a pattern, so `{comparison.as_written()}` matches"
  } else {
    "`*` and `?` are only special after `matches`, so `{comparison.as_written()}` equals"
  }

  fail Mistake { line, message: "{cause} no value that {name} is given" }
}

fn check_variable(written: Source, block: Block, name: Text, line: Int) {
  claim succeeds == is_variable(written, block, name)

  if not block.has_axis(name) and not written.sets_variable(name) {
    fail Mistake { line, message: "no trigger sets {name}, and it isn't an axis of {block.name}" }
  }
}
