// Works out a job's inputs under one trigger, from its `input`, `modifies` and `optional-input`
// lines.
part proofs/job_inputs

import ./file_names
import ./inputs { Input, Target, Usage, is_required }
import ./jobs { Job }
import ./patterns { Pattern }
import ./variables { Phrase, Scope }

// Each name or pattern on those lines is one input, and there are no others. One that's on several
// lines counts as modified if it can, or else as required.
pub spec fn are_inputs_of(inputs: [Input], job: Job, scope: Scope) -> Bool {
  inputs.all_distinct(input => input.target)
    and every phrase in job.inputs {
      any input in inputs {
        stands_for(phrase, input.target, scope) and is_required_by(input, phrase, scope)
      }
    }
    and every phrase in job.modified {
      any input in inputs {
        spells_name(phrase, input.target, scope)
          and is_required_by(input, phrase, scope)
          and input.usage == :modified
      }
    }
    and every phrase in job.optional_inputs {
      any input in inputs { stands_for(phrase, input.target, scope) }
    }
    and every input in inputs {
      is_listed(input, job, scope)
        and if input.has_empty_variable { has_empty_spelling(input.target, job, scope) }
    }
}

spec fn is_required_by(input: Input, phrase: Phrase, scope: Scope) -> Bool {
  is_required(input) and if phrase.has_empty_variable(scope) { input.has_empty_variable }
}

// The job has it on a line of the kind that its usage says.
spec fn is_listed(input: Input, job: Job, scope: Scope) -> Bool {
  match input.usage {
    :required => any phrase in job.inputs { stands_for(phrase, input.target, scope) }
    :modified => any phrase in job.modified { spells_name(phrase, input.target, scope) }
    :optional => not input.has_empty_variable
      and any phrase in job.optional_inputs { stands_for(phrase, input.target, scope) }
  }
}

spec fn has_empty_spelling(target: Target, job: Job, scope: Scope) -> Bool {
  any phrase in job.inputs {
    phrase.has_empty_variable(scope) and stands_for(phrase, target, scope)
  }
    or any phrase in job.modified {
      phrase.has_empty_variable(scope) and spells_name(phrase, target, scope)
    }
}

spec fn stands_for(phrase: Phrase, target: Target, scope: Scope) -> Bool {
  target.text() == file_names.spelling(phrase.reads_as(scope))
    and phrase.has_wildcard() == (target is :pattern(_))
}

spec fn spells_name(phrase: Phrase, target: Target, scope: Scope) -> Bool {
  target is :name(name) and name == file_names.spelling(phrase.reads_as(scope))
}

// A job's findings follow the order of these, which is that of each one's first mention.
pub fn of(job: Job, scope: Scope) -> List<Input> {
  claim are_inputs_of(result, job, scope)

  var found = Map<Target, Input>()
  for done, phrase in job.inputs {
    invariant every _, input in found { is_required(input) }
    invariant are_all_listed(found, job, scope) and has_required(found, job.inputs[..done], scope)

    add(edit found, target_of(phrase, scope), :required, phrase.has_empty_variable(scope))
  }

  for done, phrase in job.modified {
    invariant every _, input in found { is_required(input) }
    invariant are_all_listed(found, job, scope) and has_required(found, job.inputs, scope)
    invariant has_modified(found, job.modified[..done], scope)

    name = file_names.normalize(phrase.fill(scope))
    add(edit found, :name(name), :modified, phrase.has_empty_variable(scope))
  }

  for done, phrase in job.optional_inputs {
    invariant are_all_listed(found, job, scope) and has_required(found, job.inputs, scope)
    invariant has_modified(found, job.modified, scope)
    invariant has_any(found, job.optional_inputs[..done], scope)

    add(edit found, target_of(phrase, scope), :optional, has_empty_variable: false)
  }

  found.values()
}

// Only modifying a target changes the usage that it already has.
fn add(edit found: Map<Target, Input>, target: Target, usage: Usage, has_empty_variable: Bool) {
  edit input = found.get_or_insert(target, Input { target, usage })
  if usage == :modified { input.usage = :modified }
  if has_empty_variable { input.has_empty_variable = true }
}

fn target_of(phrase: Phrase, scope: Scope) -> Target {
  claim stands_for(phrase, result, scope)

  if phrase.has_wildcard() { return :pattern(Pattern(phrase, scope)) }
  :name(file_names.normalize(phrase.fill(scope)))
}
