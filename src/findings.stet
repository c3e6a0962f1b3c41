// Decides what's wrong with a pipeline under one trigger.
import ./input_faults {
  Change, Shortfall, can_change_meanwhile, change_of, is_available, shortfall_of,
}
import ./inputs { Input, is_required }
import ./origins { Origins, lists, makes }
import ./schedule { Schedule, Task, sure_to_precede, will_run }

pub type Finding =
  | waits_on_skipped(job: Size)
  | missing_input(job: Size, input: Input, Shortfall)
  | competing_producers(file: Text)
  | early_deployment(job: Size)
  | unordered_change(job: Size, input: Input, Change)

// What each finding means. `find` is proved to return exactly the findings that are true, once
// each.
pub spec fn is_true(finding: Finding, tasks: [Task], repository: [Text]) -> Bool {
  match finding {
    :waits_on_skipped(job) => job < tasks.size
      and tasks[job].is_selected
      and any need in tasks[job].needs { not will_run(tasks, need) }
    :missing_input(job, input, shortfall) => job < tasks.size
      and tasks[job].is_selected
      and tasks[job].inputs.has(input)
      and is_required(input)
      and not is_available(tasks, repository, job, input)
      and shortfall == shortfall_of(tasks, repository, job, input)
    :competing_producers(file) => has_rivals(tasks, file)
    :early_deployment(job) => will_run(tasks, job)
      and any test_job in tasks[job].tests { not sure_to_precede(tasks, test_job, job) }
    :unordered_change(job, input, change) => will_run(tasks, job)
      and tasks[job].inputs.has(input)
      and can_change_meanwhile(tasks, job, input)
      and change == change_of(tasks, job, input)
  }
}

spec fn has_rivals(tasks: [Task], file: Text) -> Bool {
  any one in 0..tasks.size {
    will_run(tasks, one) and lists(tasks, one, file) and any other in 0..tasks.size {
      one != other and will_run(tasks, other) and makes(tasks, other, file)
    }
  }
}

pub fn find(run: Schedule, origins: Origins) -> List<Finding> {
  proved require origins.are_of(run.tasks)
  claim every finding: Finding {
    result.has(finding) == is_true(finding, run.tasks, origins.repository)
  }

  claim result.all_distinct(finding => finding)

  find_waits_on_skipped(run, origins)
    + find_missing_inputs(run, origins)
    + find_competing_producers(run, origins)
    + find_early_deployments(run, origins)
    + find_unordered_changes(run, origins)
}

fn find_waits_on_skipped(run: Schedule, origins: Origins) -> List<Finding> {
  claim every finding: Finding {
    result.has(finding)
      == (finding is :waits_on_skipped(_) and is_true(finding, run.tasks, origins.repository))
  }

  claim result.all_distinct(finding => finding)

  var found = List<Finding>()
  for job, task in run.tasks {
    invariant every finding: Finding {
      found.has(finding)
        == (finding is :waits_on_skipped(at)
          and at < job
          and is_true(finding, run.tasks, origins.repository))
    }

    if task.is_selected and task.needs.any(need => not run.runs[need]) {
      found.push(:waits_on_skipped(job))
    }
  }

  found
}

fn find_missing_inputs(run: Schedule, origins: Origins) -> List<Finding> {
  proved require origins.are_of(run.tasks)
  claim every finding: Finding {
    result.has(finding)
      == (finding is :missing_input(_, _, _) and is_true(finding, run.tasks, origins.repository))
  }

  claim result.all_distinct(finding => finding)

  var found = List<Finding>()
  for job, task in run.tasks {
    if not task.is_selected { continue }
    for done, input in task.inputs {
      invariant every finding: Finding {
        found.has(finding)
          == (finding is :missing_input(at, missed, _)
            and (at < job or (at == job and task.inputs[..done].has(missed)))
            and is_true(finding, run.tasks, origins.repository))
      }

      if input.usage == :optional { continue }
      if input_faults.find_shortfall(run, origins, job, input) is some(shortfall) {
        found.push(:missing_input(job, input, shortfall))
      }
    }
  }

  found
}

fn find_competing_producers(run: Schedule, origins: Origins) -> List<Finding> {
  proved require origins.are_of(run.tasks)
  claim every finding: Finding {
    result.has(finding)
      == (finding is :competing_producers(_) and is_true(finding, run.tasks, origins.repository))
  }

  claim result.all_distinct(finding => finding)

  files = output_names(run.tasks)

  var found = List<Finding>()
  for done, file in files {
    invariant every finding: Finding {
      found.has(finding)
        == (finding is :competing_producers(name)
          and files[..done].has(name)
          and is_true(finding, run.tasks, origins.repository))
    }

    if is_contested(run, origins, file) { found.push(:competing_producers(file)) }
  }

  found
}

// This decides the order of competing producers. Each name comes where the plan first lists it
// under this trigger, even if that's in a job that doesn't run.
fn output_names(tasks: [Task]) -> List<Str> {
  claim every name: Text {
    every job in 0..tasks.size {
      if lists(tasks, job, name) { result.has(name) }
    }
  }

  claim result.all_distinct(name => name)

  var names = Set<Str>()
  for task in tasks {
    for output in task.outputs {
      if output.kind != :elsewhere { names.put(output.name) }
    }
  }

  names.into_list()
}

fn is_contested(run: Schedule, origins: Origins, file: Str) -> Bool {
  proved require origins.are_of(run.tasks)
  claim result == has_rivals(run.tasks, file)

  first = origins.running.listing(file).first() else return false
  origins.running.any_of(file, job => job != first)
}

fn find_early_deployments(run: Schedule, origins: Origins) -> List<Finding> {
  claim every finding: Finding {
    result.has(finding)
      == (finding is :early_deployment(_) and is_true(finding, run.tasks, origins.repository))
  }

  claim result.all_distinct(finding => finding)

  var found = List<Finding>()
  for job, task in run.tasks {
    invariant every finding: Finding {
      found.has(finding)
        == (finding is :early_deployment(at)
          and at < job
          and is_true(finding, run.tasks, origins.repository))
    }

    if run.runs[job] and task.tests.any(test_job => not run.precedes(test_job, job)) {
      found.push(:early_deployment(job))
    }
  }

  found
}

fn find_unordered_changes(run: Schedule, origins: Origins) -> List<Finding> {
  proved require origins.are_of(run.tasks)
  claim every finding: Finding {
    result.has(finding)
      == (finding is :unordered_change(_, _, _) and is_true(finding, run.tasks, origins.repository))
  }

  claim result.all_distinct(finding => finding)

  var found = List<Finding>()
  for job, task in run.tasks {
    if not run.runs[job] { continue }
    for done, input in task.inputs {
      invariant every finding: Finding {
        found.has(finding)
          == (finding is :unordered_change(at, changed, _)
            and (at < job or (at == job and task.inputs[..done].has(changed)))
            and is_true(finding, run.tasks, origins.repository))
      }

      if input_faults.find_change(run, origins, job, input) is some(change) {
        found.push(:unordered_change(job, input, change))
      }
    }
  }

  found
}
