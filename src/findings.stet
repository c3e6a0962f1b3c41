// Decides what's wrong with a pipeline under one trigger.
import ./listings { Listings }
import ./producers { are_outputs, lists, makes }
import ./schedule { Schedule, Task, sure_to_precede, will_run }

pub type Finding =
  | waits_on_skipped(job: Size)
  | missing_input(job: Size, file: Text)
  | competing_producers(file: Text)
  | early_deployment(job: Size)

// What each finding means. `find` is proved to return exactly the findings that are true, once
// each.
pub spec fn is_true(finding: Finding, tasks: [Task]) -> Bool {
  match finding {
    :waits_on_skipped(job) => job < tasks.size
      and tasks[job].is_selected
      and any need in tasks[job].needs { not will_run(tasks, need) }
    :missing_input(job, file) => job < tasks.size
      and tasks[job].is_selected
      and tasks[job].inputs.has(file)
      and not any producer in 0..tasks.size { supplies(tasks, producer, job, file) }
    :competing_producers(file) => any one in 0..tasks.size {
      will_run(tasks, one) and lists(tasks, one, file) and any other in 0..tasks.size {
        one != other and will_run(tasks, other) and makes(tasks, other, file)
      }
    }
    :early_deployment(job) => will_run(tasks, job)
      and any test_job in tasks[job].tests { not sure_to_precede(tasks, test_job, job) }
  }
}

// A blocked job never starts, so it can't start too early. It's still told of a file that nothing
// makes, since that would be the next thing to go wrong.
spec fn supplies(tasks: [Task], producer: Int, job: Int, file: Text) -> Bool {
  makes(tasks, producer, file)
    and if will_run(tasks, job) {
      sure_to_precede(tasks, producer, job)
    } else {
      will_run(tasks, producer)
    }
}

pub fn find(run: Schedule) -> List<Finding> {
  claim every finding: Finding { result.has(finding) == is_true(finding, run.tasks) }
  claim result.all_distinct(finding => finding)

  made = producers.outputs_of(run.tasks, counted: run.runs)
  find_waits_on_skipped(run)
    + find_missing_inputs(run, made)
    + find_competing_producers(run, made)
    + find_early_deployments(run)
}

fn find_waits_on_skipped(run: Schedule) -> List<Finding> {
  claim every finding: Finding {
    result.has(finding) == (finding is :waits_on_skipped(_) and is_true(finding, run.tasks))
  }

  claim result.all_distinct(finding => finding)

  var found = List<Finding>()
  for job, task in run.tasks {
    invariant every finding: Finding {
      found.has(finding)
        == (finding is :waits_on_skipped(at) and at < job and is_true(finding, run.tasks))
    }

    if task.is_selected and task.needs.any(need => not run.runs[need]) {
      found.push(:waits_on_skipped(job))
    }
  }

  found
}

fn find_missing_inputs(run: Schedule, made: Listings) -> List<Finding> {
  proved require are_outputs(made, run.tasks, run.runs)
  claim every finding: Finding {
    result.has(finding) == (finding is :missing_input(_, _) and is_true(finding, run.tasks))
  }

  claim result.all_distinct(finding => finding)

  var found = List<Finding>()
  for job, task in run.tasks {
    if not task.is_selected { continue }
    for done, file in task.inputs {
      invariant every finding: Finding {
        found.has(finding)
          == (finding is :missing_input(at, name)
            and (at < job or (at == job and task.inputs[..done].has(name)))
            and is_true(finding, run.tasks))
      }

      if not is_supplied(run, made, job, file) { found.push(:missing_input(job, file)) }
    }
  }

  found
}

fn is_supplied(run: Schedule, made: Listings, job: Size, file: Text) -> Bool {
  proved require are_outputs(made, run.tasks, run.runs)
  claim result == any producer in 0..run.tasks.size { supplies(run.tasks, producer, job, file) }

  made.any_of(file, producer => not run.runs[job] or run.precedes(producer, job))
}

fn find_competing_producers(run: Schedule, made: Listings) -> List<Finding> {
  proved require are_outputs(made, run.tasks, run.runs)
  claim every finding: Finding {
    result.has(finding) == (finding is :competing_producers(_) and is_true(finding, run.tasks))
  }

  claim result.all_distinct(finding => finding)

  files = made.names()

  var found = List<Finding>()
  for done, file in files {
    invariant every finding: Finding {
      found.has(finding)
        == (finding is :competing_producers(name)
          and files[..done].has(name)
          and is_true(finding, run.tasks))
    }

    if is_contested(run, made, file) { found.push(:competing_producers(file)) }
  }

  found
}

fn is_contested(run: Schedule, made: Listings, file: Text) -> Bool {
  proved require are_outputs(made, run.tasks, run.runs)
  claim result == is_true(:competing_producers(file), run.tasks)

  first = made.listing(file).first() else return false
  made.any_of(file, job => job != first)
}

fn find_early_deployments(run: Schedule) -> List<Finding> {
  claim every finding: Finding {
    result.has(finding) == (finding is :early_deployment(_) and is_true(finding, run.tasks))
  }

  claim result.all_distinct(finding => finding)

  var found = List<Finding>()
  for job, task in run.tasks {
    invariant every finding: Finding {
      found.has(finding)
        == (finding is :early_deployment(at) and at < job and is_true(finding, run.tasks))
    }

    if run.runs[job] and task.tests.any(test_job => not run.precedes(test_job, job)) {
      found.push(:early_deployment(job))
    }
  }

  found
}
