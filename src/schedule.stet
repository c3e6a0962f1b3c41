// Works out which jobs run under one trigger.

// A job as it is under one trigger. Tasks refer to each other by their positions in a list.
pub data Task {
  is_selected: Bool = true,  // Its own conditions hold.
  needs: List<Size> = [],    // It waits for these, and can't run without them.
  after: List<Size> = [],    // It waits for those of these that run.
}

pub fn is_in_dependency_order(tasks: [Task]) -> Bool {
  every at, task in tasks {
    task.needs.all(need => need < at) and task.after.all(other => other < at)
  }
}

// A job runs if its conditions hold and every job that it needs runs.
pub spec fn will_run(tasks: [Task], at: Int) -> Bool {
  decreases max(at + 1, 0)

  0 <= at < tasks.size
    and tasks[at].is_selected
    and every need in tasks[at].needs { 0 <= need < at and will_run(tasks, need) }
}

pub type Schedule { pub readonly tasks: List<Task>, pub readonly runs: List<Bool> }
  claim @runs.size == @tasks.size
  claim every at in 0..@tasks.size { @runs[at] == will_run(@tasks, at) }

pub fn Schedule.new(take tasks: List<Task>) -> Schedule {
  require is_in_dependency_order(tasks)
  claim result.tasks == old tasks

  runs = find_running(tasks)
  Schedule { tasks, runs }
}

fn find_running(tasks: [Task]) -> List<Bool> {
  require is_in_dependency_order(tasks)
  claim result.size == tasks.size
  claim every at in 0..tasks.size { result[at] == will_run(tasks, at) }

  var runs = List<Bool>()
  for at, task in tasks {
    invariant runs.size == at and every done in 0..at { runs[done] == will_run(tasks, done) }

    runs.push(task.is_selected and task.needs.all(need => runs[need]))
  }

  runs
}

pub type State = runs | skipped | blocked

// A blocked job is one that's meant to run, but needs a job that doesn't.
pub fn Schedule.state(self, at: Size) -> State {
  if @runs[at] { :runs } else if @tasks[at].is_selected { :blocked } else { :skipped }
}
