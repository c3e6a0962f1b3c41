// Works out the names that a job's outputs count for under one trigger, whether or not it's
// skipped.
import ./file_names
import ./jobs { Job }
import ./source { Trigger }
import ./variables { Phrase, Scope }

pub data Output { name: Text, kind: Kind }

// A job that isn't skipped has only the first kind.
pub type Kind =
  // It has this name under this trigger.
  | current

  // The same, but with a trigger variable that's empty here, as docs/{tag} is on a push. The job
  // may never make that name, so it only counts for an input that has an empty variable too.
  | incomplete

  // It has this name under a trigger that doesn't skip the job.
  | elsewhere

pub spec fn has_output(outputs: [Output], name: Text, kind: Kind) -> Bool {
  any output in outputs { output.name == name and output.kind == kind }
}

// A skipped job counts for its outputs' names under each trigger that doesn't skip it, as well as
// for those that they have here.
pub spec fn are_outputs_of(
  outputs: [Output],
  job: Job,
  trigger: Trigger,
  triggers: Map<Text, Trigger>,
) -> Bool {
  is_skipped = not job.is_selected_by(trigger)
  outputs.all_distinct(output => output)
    and are_named_here(outputs, job.outputs, job.scope(trigger), is_skipped)
    and every name: Text {
      if is_skipped and ever_spell(job.outputs, name, job, triggers) {
        has_output(outputs, name, :elsewhere) or has_output(outputs, name, :current)
      } else {
        not has_output(outputs, name, :elsewhere)
      }
    }
}

spec fn are_named_here(
  outputs: [Output],
  phrases: [Phrase],
  scope: Scope,
  is_skipped: Bool,
) -> Bool {
  every name: Text {
    has_output(outputs, name, :current) == any phrase in phrases {
      spells(phrase, name, scope) and not (is_skipped and phrase.has_empty_variable(scope))
    }
  }
    and every name: Text {
      has_output(outputs, name, :incomplete) == any phrase in phrases {
        spells(phrase, name, scope) and is_skipped and phrase.has_empty_variable(scope)
      }
    }
}

spec fn spells(phrase: Phrase, name: Text, scope: Scope) -> Bool {
  name == file_names.spelling(phrase.reads_as(scope))
}

// One of the phrases has this name under a trigger that doesn't skip the job.
spec fn ever_spell(phrases: [Phrase], name: Text, job: Job, triggers: Map<Text, Trigger>) -> Bool {
  any _, trigger in triggers {
    job.is_selected_by(trigger)
      and any phrase in phrases { spells(phrase, name, job.scope(trigger)) }
  }
}

pub spec fn are_varying_names(names: [Text], job: Job, triggers: Map<Text, Trigger>) -> Bool {
  varying = job.outputs.filter(it => it.varies_by_trigger(job.platform))
  names.all_distinct(name => name)
    and every name: Text { names.has(name) == ever_spell(varying, name, job, triggers) }
}

// Returns the names that the job's outputs have under the triggers that don't skip it. It leaves
// out the outputs that have the same name under every trigger.
pub fn varying_names(job: Job, triggers: Map<Text, Trigger>) -> List<Text> {
  claim are_varying_names(result, job, triggers)

  varying = job.outputs.filter(phrase => phrase.varies_by_trigger(job.platform))
  if varying.is_empty() { return [] }
  var names = Set<Text>()
  for _, trigger in triggers {
    invariant every name: Text {
      names.has(name) == any key, done in triggers {
        not _rest.has(key)
          and job.is_selected_by(done)
          and any phrase in varying { spells(phrase, name, job.scope(done)) }
      }
    }

    scope = job.scope(trigger)
    if job.is_selected(scope) { names.extend(varying.map(phrase => name_of(phrase, scope))) }
  }

  names.into_list()
}

// Returns each once, in the order of the job's lines, and then those from elsewhere.
pub fn of(
  job: Job,
  trigger: Trigger,
  is_skipped: Bool,
  _triggers: Map<Text, Trigger>,
) -> List<Output> {
  proved require is_skipped == not job.is_selected_by(trigger)
  proved require are_varying_names(job.varying_outputs, job, _triggers)
  claim are_outputs_of(result, job, trigger, _triggers)

  proof steady_names_are_current(job, trigger, _triggers)
  here = named_here(job.outputs, job.scope(trigger), is_skipped)
  if not is_skipped { return here }

  elsewhere = job.varying_outputs.map(name => Output { name, kind: :elsewhere })
  prove every name: Text {
    has_output(elsewhere, name, :elsewhere) == job.varying_outputs.has(name)
  }

  here + elsewhere
}

fn named_here(phrases: [Phrase], scope: Scope, is_skipped: Bool) -> List<Output> {
  claim are_named_here(result, phrases, scope, is_skipped)
  claim result.all_distinct(output => output)
    and every output in result { output.kind != :elsewhere }

  var found = Set<Output>()
  found.reserve(phrases.size)
  for done, phrase in phrases {
    invariant every output: Output {
      found.has(output) == any earlier in phrases[..done] {
        spells(earlier, output.name, scope)
          and output.kind
            == if is_skipped and earlier.has_empty_variable(scope) { :incomplete } else { :current }
      }
    }

    kind: Kind = if is_skipped and phrase.has_empty_variable(scope) {
      :incomplete
    } else {
      :current
    }

    found.put(Output { name: name_of(phrase, scope), kind })
  }

  found.into_list()
}

fn name_of(phrase: Phrase, scope: Scope) -> Text {
  claim spells(phrase, result, scope)

  file_names.normalize(phrase.fill(scope))
}

// An output that doesn't vary has no empty variable, and has the name here that it has under any
// trigger. So only those that vary need their names from elsewhere.
proof fn steady_names_are_current(job: Job, trigger: Trigger, triggers: Map<Text, Trigger>) {
  spec scope = job.scope(trigger)

  claim every phrase in job.outputs {
    every _, other in triggers {
      phrase.varies_by_trigger(job.platform)
        or (not phrase.has_empty_variable(scope)
          and phrase.reads_as(scope) == phrase.reads_as(job.scope(other)))
    }
  } by {
    variables.reads_alike(phrase, scope, job.scope(other))
  }
}
