// A condition with a mistyped value could quietly switch a job off or on. These are the rules for
// the values that a variable may be compared to.
import ./axis_values { AxisValues }
import ./conditions { Comparison, has_foreign_mark }
import ./source { Block, Source }
import ./variables { trigger_variable }
import ./words { Mistake }

pub spec fn is_known(
  written: Source,
  known: AxisValues,
  block: Block,
  comparison: Comparison,
) -> Bool {
  names_no_unknown_trigger(written, comparison)
    and names_no_unknown_axis_value(known, block, comparison)
    and if has_foreign_mark(comparison) { fits_a_given_value(written, known, comparison) }
}

spec fn names_no_unknown_trigger(written: Source, comparison: Comparison) -> Bool {
  if comparison.variable == "trigger" and comparison.operator is :equals | :differs {
    written.triggers.has(comparison.value)
  }
}

spec fn names_no_unknown_axis_value(
  known: AxisValues,
  block: Block,
  comparison: Comparison,
) -> Bool {
  every axis in block.axes {
    if axis.name == comparison.variable and comparison.operator is :equals | :differs {
      known.has((comparison.variable, comparison.value))
    }
  }
}

spec fn fits_a_given_value(written: Source, known: AxisValues, comparison: Comparison) -> Bool {
  any _, trigger in written.triggers {
    trigger.variables.get(comparison.variable) is some(value) and comparison.fits(value)
  } or any pair in known { pair.0 == comparison.variable and comparison.fits(pair.1) }
}

pub fn check(written: Source, known: AxisValues, block: Block, comparison: Comparison, line: Int) {
  claim succeeds == is_known(written, known, block, comparison)

  check_trigger_name(written, comparison, line)
  check_axis_value(known, block, comparison, line)
  if comparison.has_foreign_mark() { check_marks(written, known, comparison, line) }
}

fn check_trigger_name(written: Source, comparison: Comparison, line: Int) {
  claim succeeds == names_no_unknown_trigger(written, comparison)

  if comparison.operator == :matches or comparison.variable != trigger_variable { return }
  if not written.triggers.has(comparison.value) {
    fail Mistake { line, message: "there's no trigger named {comparison.value}" }
  }
}

fn check_axis_value(known: AxisValues, block: Block, comparison: Comparison, line: Int) {
  claim succeeds == names_no_unknown_axis_value(known, block, comparison)

  (name, value) = (comparison.variable, comparison.value)
  if comparison.operator == :matches or not block.has_axis(name) { return }
  if not known.has((name, value)) {
    message = "no `matrix` line gives {name} the value {words.as_written(value)}"
    fail Mistake { line, message }
  }
}

// The marks are taken as ordinary characters, which can only be meant if some value has them.
fn check_marks(written: Source, known: AxisValues, comparison: Comparison, line: Int) {
  claim succeeds == fits_a_given_value(written, known, comparison)

  name = comparison.variable
  is_given = written.triggers.any(
    (_, trigger) => trigger.variables.get(name) is some(value) and comparison.fits(value)
  ) or known.any(pair => pair.0 == name and comparison.fits(pair.1))
  if is_given { return }

  cause = if comparison.operator == :matches {
    "only `*` and `?` are special in a pattern, so `{comparison.as_written()}` matches"
  } else {
    "`*` and `?` are only special after `matches`, so `{comparison.as_written()}` equals"
  }

  fail Mistake { line, message: "{cause} no value that {name} is given" }
}
