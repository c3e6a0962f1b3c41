// Refuses a job if its variables turn one of its names into `.`, `/` or only `..` steps.
import ./file_names
import ./jobs { Job }
import ./source { Trigger }
import ./variables { Phrase, Scope }
import ./words { Mistake }

pub spec fn hides_no_file(job: Job, trigger: Trigger) -> Bool {
  scope = job.scope(trigger)
  if job.is_selected_by(trigger) {
    every phrase in job.inputs + job.optional_inputs + job.outputs + job.modified {
      file_names.covers_its_contents(phrase.reads_as(scope))
    }
  }
}

pub fn check(job: Job, trigger: Trigger) {
  claim succeeds == hides_no_file(job, trigger)

  scope = job.scope(trigger)
  if not job.is_selected(scope) { return }
  for phrase in job.inputs { check_name(job, phrase, scope, trigger) }
  for phrase in job.optional_inputs { check_name(job, phrase, scope, trigger) }
  for phrase in job.outputs { check_name(job, phrase, scope, trigger) }
  for phrase in job.modified { check_name(job, phrase, scope, trigger) }
}

fn check_name(job: Job, phrase: Phrase, scope: Scope, trigger: Trigger) {
  claim succeeds == file_names.covers_its_contents(phrase.reads_as(scope))

  name = phrase.fill(scope)
  if file_names.is_too_wide(name) {
    cause = "`{phrase.as_written()}` is `{file_names.normalize(name)}` for {job.name}"
    fail Mistake { line: phrase.line, message: "{cause} on {trigger.name}, and {words.too_wide}" }
  }
}
