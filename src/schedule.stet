// Works out which jobs run under one trigger, and which are sure to finish before others start.
import bitset { BitSet }
import ./inputs { Input }
import ./job_outputs { Output }

// A job as it is under one trigger. Tasks refer to each other by their positions in a list.
pub data Task {
  is_selected: Bool = true,  // Its own conditions hold.
  needs: List<Size> = [],    // It waits for these, and can't run without them.
  after: List<Size> = [],    // It waits for those of these that run.
  tests: List<Size> = [],    // It deploys, and these should have finished first. It may not wait.
  inputs: List<Input> = [],
  outputs: List<Output> = [],
}

pub fn is_in_dependency_order(tasks: [Task]) -> Bool {
  every at, task in tasks {
    task.needs.all(need => need < at) and task.after.all(other => other < at)
  }
}

pub spec fn lists_inputs_once(tasks: [Task]) -> Bool {
  every task in tasks { task.inputs.all_distinct(input => input.target) }
}

// A job runs if its conditions hold and every job that it needs runs.
pub spec fn will_run(tasks: [Task], at: Int) -> Bool {
  decreases max(at + 1, 0)

  0 <= at < tasks.size
    and tasks[at].is_selected
    and every need in tasks[at].needs { 0 <= need < at and will_run(tasks, need) }
}

// A job is sure to finish before another starts if a chain of waits leads from the second to the
// first, and every job on it runs. A skipped job holds nobody up, so it breaks the chain.
pub spec fn sure_to_precede(tasks: [Task], first: Int, second: Int) -> Bool {
  claim if result { will_run(tasks, first) and first < second }
  decreases max(second + 1, 0)

  will_run(tasks, second) and any other in 0..second {
    waits_for(tasks, second, other) and (other == first or sure_to_precede(tasks, first, other))
  }
}

// Both jobs run, and neither is sure to finish before the other starts.
pub spec fn race(tasks: [Task], one: Int, other: Int) -> Bool {
  one != other
    and will_run(tasks, one)
    and will_run(tasks, other)
    and not sure_to_precede(tasks, one, other)
    and not sure_to_precede(tasks, other, one)
}

// A job is held up by the jobs that it names, if they run.
pub spec fn waits_for(tasks: [Task], job: Int, other: Int) -> Bool {
  0 <= job < tasks.size
    and will_run(tasks, other)
    and any named in tasks[job].needs + tasks[job].after { named == other }
}

pub type Schedule {
  pub readonly tasks: List<Task>,
  pub readonly runs: List<Bool>,
  predecessors: List<BitSet>,
}
  claim is_in_dependency_order(@tasks) and lists_inputs_once(@tasks)
  claim @runs.size == @tasks.size and @predecessors.size == @tasks.size
  claim every at in 0..@tasks.size { @runs[at] == will_run(@tasks, at) }
  claim every at in 0..@tasks.size { are_predecessors(@predecessors[at], @tasks, at) }

spec fn are_predecessors(jobs: BitSet, tasks: [Task], at: Int) -> Bool {
  every first: Int { jobs.has(first) == sure_to_precede(tasks, first, at) }
}

pub fn Schedule.new(take tasks: List<Task>) -> Schedule {
  require is_in_dependency_order(tasks)
  proved require lists_inputs_once(tasks)
  claim identical(result.tasks, old tasks)

  runs = find_running(tasks)
  predecessors = find_predecessors(tasks, runs)
  Schedule { tasks, runs, predecessors }
}

pub fn Schedule.precedes(self, first: Size, second: Size) -> Bool {
  claim result == sure_to_precede(@tasks, first, second)

  @predecessors[second].has(first)
}

pub fn Schedule.races_any(self, job: Size, others: [Size]) -> Bool {
  claim result == any other in others { race(@tasks, other, job) }

  @runs[job] and others.any(other => @races_running(other, job))
}

// Returns those of the others that race with the job.
pub fn Schedule.racing(self, job: Size, others: [Size]) -> List<Size> {
  if @runs[job] { others.filter(other => @races_running(other, job)) } else { [] }
}

fn Schedule.races_running(self, other: Size, running: Size) -> Bool {
  proved require will_run(@tasks, running)
  claim result == race(@tasks, other, running)

  // Only the earlier of the two can precede the other.
  if other == running or not @runs[other] { return false }
  if other < running { not @precedes(other, running) } else { not @precedes(running, other) }
}

fn find_running(tasks: [Task]) -> List<Bool> {
  require is_in_dependency_order(tasks)
  claim result.size == tasks.size
  claim every at in 0..tasks.size { result[at] == will_run(tasks, at) }

  var runs = List<Bool>()
  for task in tasks {
    runs.push(task.is_selected and task.needs.all(need => runs[need]))
  }

  runs
}

fn find_predecessors(tasks: [Task], runs: [Bool]) -> List<BitSet> {
  require is_in_dependency_order(tasks), runs.size == tasks.size
  proved require every at in 0..tasks.size { runs[at] == will_run(tasks, at) }
  claim result.size == tasks.size
  claim every at in 0..tasks.size { are_predecessors(result[at], tasks, at) }

  var predecessors = List<BitSet>()
  for at, task in tasks {
    invariant predecessors.size == at

    var earlier = BitSet.new()
    if runs[at] {
      earlier = with_predecessors(task.needs + task.after, runs, predecessors)
    }

    predecessors.push(earlier)
  }

  predecessors
}

// Returns those of the jobs that run, together with their predecessors.
fn with_predecessors(jobs: [Size], runs: [Bool], predecessors: [BitSet]) -> BitSet {
  require jobs.all(job => job < runs.size and job < predecessors.size)
  claim every first: Int {
    result.has(first)
      == any job in jobs { runs[job] and (job == first or predecessors[job].has(first)) }
  }

  var gathered = BitSet.new()
  for job in jobs {
    if runs[job] {
      gathered.add(job)
      gathered.add_all(predecessors[job])
    }
  }

  gathered
}

pub type State = runs | skipped | blocked

// A blocked job is one that's meant to run, but needs a job that doesn't.
pub fn Schedule.state(self, at: Size) -> State {
  claim (result == :runs) == will_run(@tasks, at)
  claim (result == :skipped) == not @tasks[at].is_selected

  if @runs[at] { :runs } else if @tasks[at].is_selected { :blocked } else { :skipped }
}
