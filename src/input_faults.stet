// Decides whether an input is missing, or can change while it's read, and which jobs are to blame.
import ./inputs { Input, is_required }
import ./origins { Origins, cannot_be_gathered, changes, has_whole_maker, is_in, makes, supplies }
import ./schedule { Schedule, Task, race, sure_to_precede, will_run }

// Why a required input is missing.
pub type Shortfall = racing_supplier | no_supplier_in_time | no_whole_maker_in_time

// What a racing job does to an input. The name is the word that a finding uses.
pub type Change = modified | made

pub spec fn is_available(tasks: [Task], repository: [Text], job: Int, input: Input) -> Bool {
  if cannot_be_gathered(repository, input) {
    is_made_in_time(tasks, input.target.text(), job)
  } else {
    is_gathered(tasks, repository, job, input)
      and if has_whole_maker(tasks, job, input) { is_made_in_time(tasks, input.target.text(), job) }
  }
}

spec fn is_made_in_time(tasks: [Task], file: Text, job: Int) -> Bool {
  any other in 0..tasks.size { makes(tasks, other, file) and is_in_time(tasks, other, job) }
}

spec fn is_gathered(tasks: [Task], repository: [Text], job: Int, input: Input) -> Bool {
  if any other in 0..tasks.size { supplies(tasks, other, job, input) } {
    any other in 0..tasks.size {
      supplies(tasks, other, job, input) and is_in_time(tasks, other, job)
    }
      and not any other in 0..tasks.size {
        supplies(tasks, other, job, input) and race(tasks, other, job)
      }
  } else {
    is_in(repository, input)
  }
}

// A blocked job never starts, so it can't start too early. It's still told of a file that nothing
// makes, since that would be the next thing to go wrong.
spec fn is_in_time(tasks: [Task], producer: Int, job: Int) -> Bool {
  if will_run(tasks, job) {
    sure_to_precede(tasks, producer, job)
  } else {
    will_run(tasks, producer)
  }
}

// If an input isn't available, this is why. The rule for suppliers is blamed first, where it
// applies.
pub spec fn shortfall_of(tasks: [Task], repository: [Text], job: Int, input: Input) -> Shortfall {
  if cannot_be_gathered(repository, input) or is_gathered(tasks, repository, job, input) {
    :no_whole_maker_in_time
  } else if any other in 0..tasks.size {
    supplies(tasks, other, job, input) and race(tasks, other, job)
  } {
    :racing_supplier
  } else {
    :no_supplier_in_time
  }
}

// A job can do without an optional input, but could still read half of one that's being made. For a
// required input, that race is a missing input or a competing producer.
pub spec fn can_change_meanwhile(tasks: [Task], job: Int, input: Input) -> Bool {
  any other in 0..tasks.size { changes(tasks, other, input) and race(tasks, other, job) }
    or (not is_required(input) and any other in 0..tasks.size {
      supplies(tasks, other, job, input) and race(tasks, other, job)
    })
}

// If an input can change, this is how. A modifier is blamed before a maker.
pub spec fn change_of(tasks: [Task], job: Int, input: Input) -> Change {
  is_modified = any other in 0..tasks.size {
    changes(tasks, other, input) and race(tasks, other, job)
  }

  if is_modified { :modified } else { :made }
}

// Returns none if a required input is supplied.
pub fn find_shortfall(run: Schedule, origins: Origins, job: Size, input: Input) -> Shortfall? {
  proved require origins.are_of(run.tasks)
  claim (result is none) == is_available(run.tasks, origins.repository, job, input)
  claim if result is some(it) {
    it == shortfall_of(run.tasks, origins.repository, job, input)
  }

  file = input.target.text()
  if origins.needs_one_maker(input) {
    return if has_maker_in_time(run, origins, job, file) { none } else { :no_whole_maker_in_time }
  }

  if check_suppliers(run, origins, job, input) is some(shortfall) { return shortfall }

  // A stray file in a folder mustn't stand in for the job that makes all of it.
  if has_maker_in_time(run, origins, job, file) { return none }
  if would_be_made_whole(run, origins, job, input) { :no_whole_maker_in_time } else { none }
}

// Returns none if one of its suppliers comes in time and none races, or it has none and is checked
// in.
fn check_suppliers(run: Schedule, origins: Origins, job: Size, input: Input) -> Shortfall? {
  proved require origins.are_of(run.tasks), not cannot_be_gathered(origins.repository, input)
  claim (result is none) == is_gathered(run.tasks, origins.repository, job, input)
  claim if result is some(it) {
    it == shortfall_of(run.tasks, origins.repository, job, input)
  }

  suppliers = origins.suppliers(run.tasks, job, input)
  if suppliers.is_empty() and origins.is_checked_in(input) { return none }
  if run.races_any(job, suppliers) { return :racing_supplier }
  if suppliers.any(other => comes_in_time(run, other, job)) { none } else { :no_supplier_in_time }
}

fn would_be_made_whole(run: Schedule, origins: Origins, job: Size, input: Input) -> Bool {
  proved require origins.are_of(run.tasks)
  claim result == has_whole_maker(run.tasks, job, input)

  input.is_required_name() and not origins.other_makers(run.tasks, job, input).is_empty()
}

fn has_maker_in_time(run: Schedule, origins: Origins, job: Size, file: Str) -> Bool {
  proved require origins.are_of(run.tasks)
  claim result == is_made_in_time(run.tasks, file, job)

  origins.running.any_of(file, producer => comes_in_time(run, producer, job))
}

fn comes_in_time(run: Schedule, producer: Size, job: Size) -> Bool {
  claim result == is_in_time(run.tasks, producer, job)

  if run.runs[job] { run.precedes(producer, job) } else { run.runs[producer] }
}

// Returns the jobs that a missing input's finding lists.
pub fn Shortfall.culprits(
  self,
  run: Schedule,
  origins: Origins,
  job: Size,
  input: Input,
) -> List<Size> {
  proved require origins.are_of(run.tasks)
  proved require self == shortfall_of(run.tasks, origins.repository, job, input)

  match self {
    :racing_supplier => run.racing(job, origins.suppliers(run.tasks, job, input))
    :no_supplier_in_time => origins.suppliers(run.tasks, job, input)
    :no_whole_maker_in_time => origins.other_makers(run.tasks, job, input)
  }
}

// Returns none if no job can change the input while this one reads it.
pub fn find_change(run: Schedule, origins: Origins, job: Size, input: Input) -> Change? {
  proved require origins.are_of(run.tasks)
  claim (result is not none) == can_change_meanwhile(run.tasks, job, input)
  claim if result is some(it) { it == change_of(run.tasks, job, input) }

  modifiers = origins.modifiers(input)
  prove every other: Size { modifiers.has(other) == changes(run.tasks, other, input) }
  if run.races_any(job, modifiers) { return :modified }
  if input.usage != :optional { return none }

  suppliers = origins.suppliers(run.tasks, job, input)
  if run.races_any(job, suppliers) { :made } else { none }
}

// Returns the jobs that an unordered change's finding lists.
pub fn Change.culprits(
  self,
  run: Schedule,
  origins: Origins,
  job: Size,
  input: Input,
) -> List<Size> {
  proved require origins.are_of(run.tasks), self == :modified or input.usage == :optional

  match self {
    :modified => run.racing(job, origins.modifiers(input))
    :made => run.racing(job, origins.suppliers(run.tasks, job, input))
  }
}
