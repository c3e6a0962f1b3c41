// What the findings mean for a real run, in which jobs take any amount of time. These lemmas speak
// of clocks and not of chains of waits, so they would catch a mistake in that rule itself.
import ./file_names { covers }
import ./findings { Finding, is_true }
import ./input_faults { Shortfall, change_of, is_available, shortfall_of }
import ./inputs { Input, includes, is_required, is_required_name }
import ./origins {
  Origins, changes, counts_for, has_whole_maker, is_in, lists, makes, modifies, cannot_be_gathered,
  supplies, supplies_whole,
}
import ./schedule {
  Schedule, Task, is_in_dependency_order, race, sure_to_precede, waits_for, will_run,
}

pub spec data Timing { start: Int, end: Int }

// All that a CI service promises: a job doesn't start until the running jobs it names have ended.
pub spec fn is_possible(tasks: [Task], times: [Timing]) -> Bool {
  times.size == tasks.size and every job in 0..tasks.size {
    times[job].start < times[job].end and every other in 0..tasks.size {
      if will_run(tasks, job) and will_run(tasks, other) and names(tasks[job], other) {
        times[other].end <= times[job].start
      }
    }
  }
}

spec fn names(task: Task, other: Int) -> Bool {
  any named in task.needs + task.after { named == other }
}

spec fn has_ended_by_start(tasks: [Task], times: [Timing], first: Int, second: Int) -> Bool {
  0 <= first < times.size
    and 0 <= second < times.size
    and will_run(tasks, first)
    and times[first].end <= times[second].start
}

// Another job has made the input, or it's checked in and no other job would make any of it. A
// required name that isn't checked in has to be made whole, and so does any name that a job would
// make whole.
spec fn is_there_at_start(
  tasks: [Task],
  repository: [Text],
  times: [Timing],
  job: Int,
  input: Input,
) -> Bool {
  any other in 0..tasks.size {
    supplies(tasks, other, job, input)
      and has_ended_by_start(tasks, times, other, job)
      and if cannot_be_gathered(repository, input) { makes(tasks, other, input.target.text()) }
      and if has_whole_maker(tasks, job, input) { makes(tasks, other, input.target.text()) }
  }
    or (is_in(repository, input)
      and not any other in 0..tasks.size { supplies(tasks, other, job, input) })
}

// If nothing is found, then however long each job takes, every job that's meant to run does, and
// starts with its required inputs made and its tests finished.
pub proof fn a_clean_run_is_safe(run: Schedule, origins: Origins, times: [Timing], job: Size) {
  require origins.are_of(run.tasks)
  require findings.find(run, origins).is_empty(), is_possible(run.tasks, times)
  require job < run.tasks.size, run.tasks[job].is_selected
  claim every need in run.tasks[job].needs { will_run(run.tasks, need) }
  claim every input in run.tasks[job].inputs {
    if is_required(input) {
      is_there_at_start(run.tasks, origins.repository, times, job, input)
    }
  }

  claim every test_job in run.tasks[job].tests {
    has_ended_by_start(run.tasks, times, test_job, job)
  }

  prove not findings.find(run, origins).has(:waits_on_skipped(job))
  prove not findings.find(run, origins).has(:early_deployment(job))
  prove every input in run.tasks[job].inputs {
    not findings.find(run, origins)
      .has(:missing_input(job, input, shortfall_of(run.tasks, origins.repository, job, input)))
  }

  prove every first in 0..run.tasks.size {
    if sure_to_precede(run.tasks, first, job) { has_ended_by_start(run.tasks, times, first, job) }
  } by {
    sure_order_always_happens(run.tasks, times, first, job)
  }

  prove every input in run.tasks[job].inputs {
    every maker in 0..job {
      if is_required_name(input)
          and will_run(run.tasks, maker)
          and makes(run.tasks, maker, input.target.text()) {
        supplies(run.tasks, maker, job, input)
      }
    }
  }
}

// If another job would make all of a required name, nothing else can stand in for it. Unless it's
// reported, a job that makes all of it has ended when the reader starts, or runs if that's blocked.
pub proof fn no_part_passes_for_the_whole(
  run: Schedule,
  origins: Origins,
  times: [Timing],
  reader: Size,
  input: Input,
  maker: Size,
  output: Text,
) {
  require origins.are_of(run.tasks), is_possible(run.tasks, times)
  require reader < run.tasks.size, run.tasks[reader].is_selected
  require run.tasks[reader].inputs.has(input), is_required_name(input)
  require counts_for(run.tasks, maker, output, reader, input), covers(output, input.target.text())
  require not findings.find(run, origins)
    .any(finding => finding is :missing_input(job, missed, _) and job == reader and missed == input)

  claim any other in 0..run.tasks.size {
    makes(run.tasks, other, input.target.text())
      and will_run(run.tasks, other)
      and if will_run(run.tasks, reader) { has_ended_by_start(run.tasks, times, other, reader) }
  }

  spec cause = shortfall_of(run.tasks, origins.repository, reader, input)
  prove not findings.find(run, origins).has(:missing_input(reader, input, cause))
  prove is_available(run.tasks, origins.repository, reader, input)
  prove supplies_whole(run.tasks, maker, reader, input)
    and has_whole_maker(run.tasks, reader, input)
  prove every first in 0..run.tasks.size {
    if sure_to_precede(run.tasks, first, reader) {
      has_ended_by_start(run.tasks, times, first, reader)
    }
  } by {
    sure_order_always_happens(run.tasks, times, first, reader)
  }
}

// Two running jobs that make the same file, even one that neither lists, are always reported, under
// a name that they both make.
pub proof fn an_overwrite_is_reported(
  run: Schedule,
  origins: Origins,
  one: Size,
  other: Size,
  file: Text,
) {
  require origins.are_of(run.tasks)
  require one != other, will_run(run.tasks, one), will_run(run.tasks, other)
  require makes(run.tasks, one, file), makes(run.tasks, other, file)
  claim if findings.find(run, origins) returns found {
    any finding in found {
      finding is :competing_producers(name)
        and makes(run.tasks, one, name)
        and makes(run.tasks, other, name)
    }
  }

  // Both jobs list a name that covers the file, and the shorter of the two covers the longer.
  spec ours = covering_name(run.tasks[one], file)
  spec theirs = covering_name(run.tasks[other], file)
  spec longer = if ours.size < theirs.size { theirs } else { ours }
  prove covers(ours, longer) and covers(theirs, longer)
  prove is_true(:competing_producers(longer), run.tasks, origins.repository)
}

spec fn covering_name(task: Task, file: Text) -> Text {
  task.outputs.first_where(output => output.kind == :current and covers(output.name, file))?.name
    else ""
}

// If nothing is found, no job's file is replaced by another's.
pub proof fn a_clean_run_overwrites_nothing(
  run: Schedule,
  origins: Origins,
  one: Size,
  other: Size,
  file: Text,
) {
  require origins.are_of(run.tasks)
  require findings.find(run, origins).is_empty(), one < run.tasks.size, other < run.tasks.size
  require run.tasks[one].is_selected, run.tasks[other].is_selected
  claim if makes(run.tasks, one, file) and makes(run.tasks, other, file) { one == other }

  prove not findings.find(run, origins).has(:waits_on_skipped(one))
  prove not findings.find(run, origins).has(:waits_on_skipped(other))

  if one != other and makes(run.tasks, one, file) and makes(run.tasks, other, file) {
    an_overwrite_is_reported(run, origins, one, other, file)
  }
}

spec fn are_apart(one: Timing, other: Timing) -> Bool {
  one.end <= other.start or other.end <= one.start
}

// If nothing is found, then however long each job takes, no job makes or modifies a file while
// another reads or modifies it. Its inputs include what it modifies, and the optional ones.
pub proof fn a_clean_run_writes_nothing_in_use(
  run: Schedule,
  origins: Origins,
  times: [Timing],
  reader: Size,
  input: Input,
  writer: Size,
  written: Text,
  file: Text,
) {
  require origins.are_of(run.tasks)
  require findings.find(run, origins).is_empty(), is_possible(run.tasks, times)
  require reader != writer, will_run(run.tasks, reader), will_run(run.tasks, writer)
  require run.tasks[reader].inputs.has(input), includes(input.target, file)
  require lists(run.tasks, writer, written) or modifies(run.tasks, writer, written)
  require covers(written, file)
  claim are_apart(times[reader], times[writer])

  inputs.sharing_means_overlap(input.target, written, file)
  spec change = change_of(run.tasks, reader, input)
  spec shortfall = shortfall_of(run.tasks, origins.repository, reader, input)
  prove not findings.find(run, origins).has(:unordered_change(reader, input, change))
  prove not findings.find(run, origins).has(:missing_input(reader, input, shortfall))
  if modifies(run.tasks, writer, written) {
    // So a race would be an unordered change.
    prove changes(run.tasks, writer, input)
  } else if cannot_be_gathered(origins.repository, input) and input.target is :name(name) {
    // The input's own rule says nothing of a second maker, but that would compete with the first.
    prove every maker in 0..run.tasks.size {
      if sure_to_precede(run.tasks, maker, reader) and makes(run.tasks, maker, name) {
        maker == writer
      }
    } by {
      if sure_to_precede(run.tasks, maker, reader) and makes(run.tasks, maker, name) {
        a_clean_run_overwrites_nothing(run, origins, maker, writer, file)
      }
    }
  } else {
    // So a race would be a missing input, or for an optional one, an unordered change.
    prove supplies(run.tasks, writer, reader, input)
  }

  sure_order_always_happens(run.tasks, times, writer, reader)
  sure_order_always_happens(run.tasks, times, reader, writer)
}

proof fn sure_order_always_happens(tasks: [Task], times: [Timing], first: Int, second: Int) {
  require is_possible(tasks, times)
  claim if sure_to_precede(tasks, first, second) { has_ended_by_start(tasks, times, first, second) }
  decreases max(second + 1, 0)

  prove every other in 0..second {
    if sure_to_precede(tasks, first, other) { has_ended_by_start(tasks, times, first, other) }
  } by {
    sure_order_always_happens(tasks, times, first, other)
  }
}

// A run in which one job, and all that it waits for, go ahead of everything else.
pub spec fn rushed(tasks: [Task], job: Int) -> [Timing] {
  range_list(0, tasks.size).map(at => {
    start = if at == job or sure_to_precede(tasks, at, job) { at } else { tasks.size + at }
    Timing { start, end: start + 1 }
  })
}

// No race is a false alarm: there's a possible run in which a job starts before any of those that
// aren't sure to precede it have ended.
pub proof fn a_reported_race_can_happen(run: Schedule, job: Size) {
  require job < run.tasks.size
  claim is_possible(run.tasks, rushed(run.tasks, job))
  claim every other in 0..run.tasks.size {
    if not sure_to_precede(run.tasks, other, job) {
      not has_ended_by_start(run.tasks, rushed(run.tasks, job), other, job)
    }
  }

  prove every middle in 0..run.tasks.size {
    every first in 0..middle {
      if sure_to_precede(run.tasks, middle, job)
          and will_run(run.tasks, middle)
          and waits_for(run.tasks, middle, first) {
        sure_to_precede(run.tasks, first, job)
      }
    }
  } by {
    chains_extend(run.tasks, middle, job)
  }
}

// A job that's reported for an input really does start without it in that run, or before one of its
// running suppliers has ended, unless it's blocked. An early deployment really does start before
// one of its tests has ended.
pub proof fn a_reported_harm_can_happen(
  run: Schedule,
  origins: Origins,
  job: Size,
  input: Input,
  shortfall: Shortfall,
) {
  require origins.are_of(run.tasks)
  require job < run.tasks.size

  spec times = rushed(run.tasks, job)
  claim is_possible(run.tasks, times)
  claim if findings.find(run, origins).has(:missing_input(job, input, shortfall))
      and will_run(run.tasks, job) {
    run.tasks[job].inputs.has(input)
      and (not is_there_at_start(run.tasks, origins.repository, times, job, input)
        or (not cannot_be_gathered(origins.repository, input) and any other in 0..run.tasks.size {
          supplies(run.tasks, other, job, input)
            and will_run(run.tasks, other)
            and not has_ended_by_start(run.tasks, times, other, job)
        }))
  }

  claim if findings.find(run, origins).has(:early_deployment(job)) {
    will_run(run.tasks, job) and any test_job in run.tasks[job].tests {
      not has_ended_by_start(run.tasks, times, test_job, job)
    }
  }

  a_reported_race_can_happen(run, job)
}

// A job is never told that it lacks a file that it can do without, even if it's blocked.
pub proof fn an_optional_input_is_never_missing(run: Schedule, origins: Origins) {
  require origins.are_of(run.tasks)
  claim every finding in findings.find(run, origins) {
    if finding is :missing_input(_, input, _) { input.usage != :optional }
  }
}

// A run in which two jobs start together, after all that they wait for and before everything else.
pub spec fn side_by_side(tasks: [Task], one: Int, other: Int) -> [Timing] {
  range_list(0, tasks.size).map(at => {
    start = if at == one or at == other {
      tasks.size
    } else if sure_to_precede(tasks, at, one) or sure_to_precede(tasks, at, other) {
      at
    } else {
      tasks.size + 1 + at
    }

    Timing { start, end: start + 1 }
  })
}

// Two jobs that race, as those in an unordered change do, really can run at the same time.
pub proof fn racing_jobs_can_meet(run: Schedule, one: Size, other: Size) {
  require race(run.tasks, one, other)

  spec times = side_by_side(run.tasks, one, other)
  claim is_possible(run.tasks, times) and not are_apart(times[one], times[other])

  prove every middle in 0..run.tasks.size {
    every first in 0..middle {
      if waits_for(run.tasks, middle, first) {
        (not sure_to_precede(run.tasks, middle, one) or sure_to_precede(run.tasks, first, one))
          and (not sure_to_precede(run.tasks, middle, other)
            or sure_to_precede(run.tasks, first, other))
      }
    }
  } by {
    chains_extend(run.tasks, middle, one)
    chains_extend(run.tasks, middle, other)
  }
}

proof fn chains_extend(tasks: [Task], middle: Int, last: Int) {
  claim every first in 0..middle {
    if sure_to_precede(tasks, middle, last) and waits_for(tasks, middle, first) {
      sure_to_precede(tasks, first, last)
    }
  }

  decreases max(last + 1, 0)

  prove every other in 0..last {
    every first in 0..middle {
      if sure_to_precede(tasks, middle, other) and waits_for(tasks, middle, first) {
        sure_to_precede(tasks, first, other)
      }
    }
  } by {
    chains_extend(tasks, middle, other)
  }
}
