// Decides what's wrong with a pipeline under one trigger.
import ./inputs { Input, is_required }
import ./origins {
  Origins, changes, has_whole_maker, is_in, lists, makes, cannot_be_gathered, supplies,
}
import ./schedule { Schedule, Task, race, sure_to_precede, will_run }

pub type Finding =
  | waits_on_skipped(job: Size)
  | missing_input(job: Size, input: Input)
  | competing_producers(file: Text)
  | early_deployment(job: Size)
  | unordered_change(job: Size, input: Input)

// What each finding means. `find` is proved to return exactly the findings that are true, once
// each.
pub spec fn is_true(finding: Finding, tasks: [Task], repository: [Text]) -> Bool {
  match finding {
    :waits_on_skipped(job) => job < tasks.size
      and tasks[job].is_selected
      and any need in tasks[job].needs { not will_run(tasks, need) }
    :missing_input(job, input) => job < tasks.size
      and tasks[job].is_selected
      and tasks[job].inputs.has(input)
      and is_required(input)
      and not is_available(tasks, repository, job, input)
    :competing_producers(file) => has_rivals(tasks, file)
    :early_deployment(job) => will_run(tasks, job)
      and any test_job in tasks[job].tests { not sure_to_precede(tasks, test_job, job) }
    :unordered_change(job, input) => will_run(tasks, job)
      and tasks[job].inputs.has(input)
      and can_change_meanwhile(tasks, job, input)
  }
}

// A job can do without an optional input, but could still read half of one that's being made. For a
// required input, that race is a missing input or a competing producer.
spec fn can_change_meanwhile(tasks: [Task], job: Int, input: Input) -> Bool {
  any other in 0..tasks.size { changes(tasks, other, input) and race(tasks, other, job) }
    or (not is_required(input) and any other in 0..tasks.size {
      supplies(tasks, other, job, input) and race(tasks, other, job)
    })
}

spec fn is_available(tasks: [Task], repository: [Text], job: Int, input: Input) -> Bool {
  if cannot_be_gathered(repository, input) {
    is_made_in_time(tasks, input.target.text(), job)
  } else {
    is_gathered(tasks, repository, job, input)
      and if has_whole_maker(tasks, job, input) { is_made_in_time(tasks, input.target.text(), job) }
  }
}

spec fn is_made_in_time(tasks: [Task], file: Text, job: Int) -> Bool {
  any other in 0..tasks.size { makes(tasks, other, file) and is_in_time(tasks, other, job) }
}

spec fn is_gathered(tasks: [Task], repository: [Text], job: Int, input: Input) -> Bool {
  if any other in 0..tasks.size { supplies(tasks, other, job, input) } {
    any other in 0..tasks.size {
      supplies(tasks, other, job, input) and is_in_time(tasks, other, job)
    }
      and not any other in 0..tasks.size {
        supplies(tasks, other, job, input) and race(tasks, other, job)
      }
  } else {
    is_in(repository, input)
  }
}

// A blocked job never starts, so it can't start too early. It's still told of a file that nothing
// makes, since that would be the next thing to go wrong.
spec fn is_in_time(tasks: [Task], producer: Int, job: Int) -> Bool {
  if will_run(tasks, job) {
    sure_to_precede(tasks, producer, job)
  } else {
    will_run(tasks, producer)
  }
}

spec fn has_rivals(tasks: [Task], file: Text) -> Bool {
  any one in 0..tasks.size {
    will_run(tasks, one) and lists(tasks, one, file) and any other in 0..tasks.size {
      one != other and will_run(tasks, other) and makes(tasks, other, file)
    }
  }
}

pub fn find(run: Schedule, origins: Origins) -> List<Finding> {
  proved require origins.are_of(run.tasks)
  claim every finding: Finding {
    result.has(finding) == is_true(finding, run.tasks, origins.repository)
  }

  claim result.all_distinct(finding => finding)

  find_waits_on_skipped(run, origins)
    + find_missing_inputs(run, origins)
    + find_competing_producers(run, origins)
    + find_early_deployments(run, origins)
    + find_unordered_changes(run, origins)
}

fn find_waits_on_skipped(run: Schedule, origins: Origins) -> List<Finding> {
  claim every finding: Finding {
    result.has(finding)
      == (finding is :waits_on_skipped(_) and is_true(finding, run.tasks, origins.repository))
  }

  claim result.all_distinct(finding => finding)

  var found = List<Finding>()
  for job, task in run.tasks {
    invariant every finding: Finding {
      found.has(finding)
        == (finding is :waits_on_skipped(at)
          and at < job
          and is_true(finding, run.tasks, origins.repository))
    }

    if task.is_selected and task.needs.any(need => not run.runs[need]) {
      found.push(:waits_on_skipped(job))
    }
  }

  found
}

fn find_missing_inputs(run: Schedule, origins: Origins) -> List<Finding> {
  proved require origins.are_of(run.tasks)
  claim every finding: Finding {
    result.has(finding)
      == (finding is :missing_input(_, _) and is_true(finding, run.tasks, origins.repository))
  }

  claim result.all_distinct(finding => finding)

  var found = List<Finding>()
  for job, task in run.tasks {
    if not task.is_selected { continue }
    for done, input in task.inputs {
      invariant every finding: Finding {
        found.has(finding)
          == (finding is :missing_input(at, missed)
            and (at < job or (at == job and task.inputs[..done].has(missed)))
            and is_true(finding, run.tasks, origins.repository))
      }

      if input.usage == :optional { continue }
      if not is_supplied(run, origins, job, input) { found.push(:missing_input(job, input)) }
    }
  }

  found
}

fn is_supplied(run: Schedule, origins: Origins, job: Size, input: Input) -> Bool {
  proved require origins.are_of(run.tasks)
  claim result == is_available(run.tasks, origins.repository, job, input)

  file = input.target.text()
  if origins.needs_one_maker(input) { return has_maker_in_time(run, origins, job, file) }
  if not can_gather(run, origins, job, input) { return false }

  // A stray file in a folder mustn't stand in for the job that makes all of it.
  has_maker_in_time(run, origins, job, file) or not would_be_made_whole(run, origins, job, input)
}

fn would_be_made_whole(run: Schedule, origins: Origins, job: Size, input: Input) -> Bool {
  proved require origins.are_of(run.tasks)
  claim result == has_whole_maker(run.tasks, job, input)

  input.is_required_name() and not origins.other_makers(run.tasks, job, input).is_empty()
}

fn has_maker_in_time(run: Schedule, origins: Origins, job: Size, file: Str) -> Bool {
  proved require origins.are_of(run.tasks)
  claim result == is_made_in_time(run.tasks, file, job)

  origins.running.any_of(file, producer => comes_in_time(run, producer, job))
}

// Returns whether one of its suppliers comes in time and none races, or it has none and is checked
// in.
pub fn can_gather(run: Schedule, origins: Origins, job: Size, input: Input) -> Bool {
  proved require origins.are_of(run.tasks), not cannot_be_gathered(origins.repository, input)
  claim result == is_gathered(run.tasks, origins.repository, job, input)

  suppliers = origins.suppliers(run.tasks, job, input)
  if suppliers.is_empty() { return origins.is_checked_in(input) }
  suppliers.any(other => comes_in_time(run, other, job))
    and not suppliers.any(other => run.races(other, job))
}

fn comes_in_time(run: Schedule, producer: Size, job: Size) -> Bool {
  claim result == is_in_time(run.tasks, producer, job)

  if run.runs[job] { run.precedes(producer, job) } else { run.runs[producer] }
}

fn find_competing_producers(run: Schedule, origins: Origins) -> List<Finding> {
  proved require origins.are_of(run.tasks)
  claim every finding: Finding {
    result.has(finding)
      == (finding is :competing_producers(_) and is_true(finding, run.tasks, origins.repository))
  }

  claim result.all_distinct(finding => finding)

  // They come in the order in which the plan first lists each name under this trigger. That may be
  // in a job that doesn't run.
  var files = Set<Text>()
  for task in run.tasks {
    for output in task.outputs {
      if output.kind == :elsewhere or files.has(output.name) { continue }
      if is_contested(run, origins, output.name) { files.add(output.name) }
    }
  }

  files.map(file => Finding.competing_producers(file))
}

fn is_contested(run: Schedule, origins: Origins, file: Text) -> Bool {
  proved require origins.are_of(run.tasks)
  claim result == has_rivals(run.tasks, file)

  first = origins.running.listing(file).first() else return false
  origins.running.any_of(file, job => job != first)
}

fn find_early_deployments(run: Schedule, origins: Origins) -> List<Finding> {
  claim every finding: Finding {
    result.has(finding)
      == (finding is :early_deployment(_) and is_true(finding, run.tasks, origins.repository))
  }

  claim result.all_distinct(finding => finding)

  var found = List<Finding>()
  for job, task in run.tasks {
    invariant every finding: Finding {
      found.has(finding)
        == (finding is :early_deployment(at)
          and at < job
          and is_true(finding, run.tasks, origins.repository))
    }

    if run.runs[job] and task.tests.any(test_job => not run.precedes(test_job, job)) {
      found.push(:early_deployment(job))
    }
  }

  found
}

fn find_unordered_changes(run: Schedule, origins: Origins) -> List<Finding> {
  proved require origins.are_of(run.tasks)
  claim every finding: Finding {
    result.has(finding)
      == (finding is :unordered_change(_, _) and is_true(finding, run.tasks, origins.repository))
  }

  claim result.all_distinct(finding => finding)

  var found = List<Finding>()
  for job, task in run.tasks {
    if not run.runs[job] { continue }
    for done, input in task.inputs {
      invariant every finding: Finding {
        found.has(finding)
          == (finding is :unordered_change(at, changed)
            and (at < job or (at == job and task.inputs[..done].has(changed)))
            and is_true(finding, run.tasks, origins.repository))
      }

      if is_changed_meanwhile(run, origins, job, input) {
        found.push(:unordered_change(job, input))
      }
    }
  }

  found
}

fn is_changed_meanwhile(run: Schedule, origins: Origins, job: Size, input: Input) -> Bool {
  proved require origins.are_of(run.tasks)
  claim result == can_change_meanwhile(run.tasks, job, input)

  modifiers = origins.modifiers(input)
  prove every other: Size { modifiers.has(other) == changes(run.tasks, other, input) }
  if modifiers.any(other => run.races(other, job)) { return true }
  if input.usage != :optional { return false }

  suppliers = origins.suppliers(run.tasks, job, input)
  suppliers.any(other => run.races(other, job))
}
