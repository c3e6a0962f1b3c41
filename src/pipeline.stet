// Takes a pipeline file through each step, from its text to its tasks under a trigger.
import ./axis_values
import ./file_names
import ./job_inputs { are_inputs_of }
import ./job_outputs { are_outputs_of, are_varying_names }
import ./jobs { Job, are_jobs_of, expand_all }
import ./names
import ./platforms
import ./schedule { Schedule, Task }
import ./source { Source, Trigger }
import ./templates
import ./wide_names { hides_no_file }
import ./words { Mistake }

// Each job comes after those that it waits for.
pub type Pipeline {
  pub readonly triggers: Map<Text, Trigger>,
  pub readonly repository: List<Text>,
  pub readonly jobs: List<Job>,
}
  claim every job in @jobs { are_varying_names(job.varying_outputs, job, @triggers) }

pub fn read(text: Str) -> Pipeline { build(source.parse(text)) }

// Its claim joins those of the steps, so that none can be left out.
fn build(take written: Source) -> Pipeline {
  claim if succeeds {
    identical(result.triggers, old written.triggers) and any merged: Source {
      templates.are_applied(old written, merged)
        and every _, block in merged.jobs {
          names.are_known(merged, axis_values.in_file(old written), block)
        }
        and are_jobs_of(result.jobs, merged.jobs)
    }
  }

  claim if succeeds {
    result.repository.size == (old written.repository).size
      and every at, name in result.repository {
        name == file_names.spelling((old written.repository)[at])
      }
  }

  // With no job nothing would be checked, and the pipeline would look clean.
  claim if succeeds { not result.jobs.is_empty() }

  // A race or an overwrite is found by comparing names, so a name mustn't hide what's in it.
  claim if succeeds {
    every _, trigger in result.triggers {
      every job in result.jobs { hides_no_file(job, trigger) }
    }
  }

  known_values = axis_values.in_file(written)
  templates.apply(edit written)
  for _, block in written.jobs { names.check(written, known_values, block) }

  // Every matrix is counted before any is built. Otherwise one that's too large would only be
  // refused after those before it had taken their minutes and gigabytes.
  for _, block in written.jobs { platforms.check_size(block) }

  var jobs = expand_all(written.jobs)
  if jobs.is_empty() { fail Mistake { line: 1, message: "no job is listed" } }
  for _, trigger in written.triggers {
    for job in jobs { wide_names.check(job, trigger) }
  }

  // This takes time for each job under each trigger, so it's done once, and after every refusal.
  for edit job in jobs {
    job.varying_outputs = job_outputs.varying_names(job, written.triggers)
  }

  repository = written.repository.map(name => file_names.normalize(name))
  Pipeline { jobs, repository, triggers: written.triggers }
}

// Each task is its job as it is under this trigger.
pub spec fn Pipeline.has_tasks(self, trigger: Trigger, tasks: [Task]) -> Bool {
  opaque

  tasks.size == @jobs.size
    and every at, job in @jobs { is_task_of(tasks[at], job, trigger, @triggers) }
}

spec fn is_task_of(task: Task, job: Job, trigger: Trigger, triggers: Map<Text, Trigger>) -> Bool {
  task.is_selected == job.is_selected_by(trigger)
    and task.needs == job.needs
    and task.after == job.after
    and task.tests == job.tests
    and are_inputs_of(task.inputs, job, job.scope(trigger))
    and are_outputs_of(task.outputs, job, trigger, triggers)
}

pub fn Pipeline.schedule_for(self, trigger: Trigger) -> Schedule {
  claim @has_tasks(trigger, result.tasks)

  Schedule(List.filled_by(@jobs.size, at => @task(at, trigger)))
}

fn Pipeline.task(self, at: Size, trigger: Trigger) -> Task {
  claim is_task_of(result, @jobs[at], trigger, @triggers)

  job = @jobs[at]
  scope = job.scope(trigger)
  is_selected = job.is_selected(scope)
  Task {
    is_selected,
    needs: job.needs,
    after: job.after,
    tests: job.tests,
    inputs: job_inputs.of(job, scope),
    outputs: job_outputs.of(job, trigger, not is_selected, @triggers),
  }
}
