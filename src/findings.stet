// Decides what's wrong with a pipeline under one trigger.
import ./schedule { Schedule, Task, will_run }

pub type Finding = | waits_on_skipped(job: Size)

// What each finding means. `find` is proved to return exactly the findings that are true.
spec fn is_true(finding: Finding, tasks: [Task]) -> Bool {
  match finding {
    :waits_on_skipped(job) => job < tasks.size
      and tasks[job].is_selected
      and any need in tasks[job].needs { not will_run(tasks, need) }
  }
}

pub fn find(run: Schedule) -> List<Finding> {
  claim every finding: Finding { result.has(finding) == is_true(finding, run.tasks) }

  var found = List<Finding>()
  for job, task in run.tasks {
    invariant every finding: Finding {
      found.has(finding)
        == (finding is :waits_on_skipped(at) and at < job and is_true(finding, run.tasks))
    }

    if task.is_selected and task.needs.any(need => not run.runs[need]) {
      found.push(:waits_on_skipped(job))
    }
  }

  found
}
