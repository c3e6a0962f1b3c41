// Decides what's wrong with a pipeline under one trigger.
import ./schedule { Schedule, Task, sure_to_precede, will_run }

pub type Finding = waits_on_skipped(job: Size) | early_deployment(job: Size)

// What each finding means. `find` is proved to return exactly the findings that are true.
pub spec fn is_true(finding: Finding, tasks: [Task]) -> Bool {
  match finding {
    :waits_on_skipped(job) => job < tasks.size
      and tasks[job].is_selected
      and any need in tasks[job].needs { not will_run(tasks, need) }
    :early_deployment(job) => will_run(tasks, job)
      and any test_job in tasks[job].tests { not sure_to_precede(tasks, test_job, job) }
  }
}

pub fn find(run: Schedule) -> List<Finding> {
  claim every finding: Finding { result.has(finding) == is_true(finding, run.tasks) }

  find_waits_on_skipped(run) + find_early_deployments(run)
}

fn find_waits_on_skipped(run: Schedule) -> List<Finding> {
  claim every finding: Finding {
    result.has(finding) == (finding is :waits_on_skipped(_) and is_true(finding, run.tasks))
  }

  var found = List<Finding>()
  for job, task in run.tasks {
    invariant every finding: Finding {
      found.has(finding)
        == (finding is :waits_on_skipped(at) and at < job and is_true(finding, run.tasks))
    }

    if task.is_selected and task.needs.any(need => not run.runs[need]) {
      found.push(:waits_on_skipped(job))
    }
  }

  found
}

fn find_early_deployments(run: Schedule) -> List<Finding> {
  claim every finding: Finding {
    result.has(finding) == (finding is :early_deployment(_) and is_true(finding, run.tasks))
  }

  var found = List<Finding>()
  for job, task in run.tasks {
    invariant every finding: Finding {
      found.has(finding)
        == (finding is :early_deployment(at) and at < job and is_true(finding, run.tasks))
    }

    if run.runs[job] and task.tests.any(test_job => not run.precedes(test_job, job)) {
      found.push(:early_deployment(job))
    }
  }

  found
}
