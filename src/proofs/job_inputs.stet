// What's known of a job's inputs while they're being gathered by their targets.
part of job_inputs

spec fn are_all_listed(found: Map<Target, Input>, job: Job, scope: Scope) -> Bool {
  every target, input in found {
    input.target == target
      and is_listed(input, job, scope)
      and if input.has_empty_variable { has_empty_spelling(target, job, scope) }
  }
}

spec fn has_required(found: Map<Target, Input>, phrases: [Phrase], scope: Scope) -> Bool {
  every phrase in phrases {
    any target, input in found {
      stands_for(phrase, target, scope) and is_required_by(input, phrase, scope)
    }
  }
}

spec fn has_modified(found: Map<Target, Input>, phrases: [Phrase], scope: Scope) -> Bool {
  every phrase in phrases {
    any target, input in found {
      spells_name(phrase, target, scope)
        and is_required_by(input, phrase, scope)
        and input.usage == :modified
    }
  }
}

spec fn has_any(found: Map<Target, Input>, phrases: [Phrase], scope: Scope) -> Bool {
  every phrase in phrases {
    any target, _ in found { stands_for(phrase, target, scope) }
  }
}
