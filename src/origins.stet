// Says where each input could come from under one trigger, and which jobs modify it.
import ./file_names { covers }
import ./inputs { Input, is_required_name, overlaps }
import ./job_outputs { has_output }
import ./listings { Listings }
import ./name_index { Index }
import ./schedule { Task }

pub type Origins {
  pub readonly repository: List<Text>,
  checked_in: Index,
  made: Index,
  left_blank: Index,  // The blank outputs of skipped jobs.
  modified: Index,
}
  claim every name: Text {
    every job: Size {
      @checked_in.listings.listing(name).has(job) == (job == 0 and @repository.has(name))
    }
  }

pub spec fn is_in(repository: [Text], input: Input) -> Bool {
  any name in repository { overlaps(input.target, name) }
}

// The job counts for this name, however an input is spelled.
spec fn offers(tasks: [Task], job: Int, name: Text) -> Bool {
  0 <= job < tasks.size
    and (has_output(tasks[job].outputs, name, :current)
      or has_output(tasks[job].outputs, name, :elsewhere))
}

spec fn leaves_blank(tasks: [Task], job: Int, name: Text) -> Bool {
  0 <= job < tasks.size and has_output(tasks[job].outputs, name, :incomplete)
}

// Another job counts for this name when the reader's input is checked.
pub spec fn counts_for(tasks: [Task], other: Int, name: Text, reader: Int, input: Input) -> Bool {
  other != reader
    and (offers(tasks, other, name)
      or (leaves_blank(tasks, other, name) and input.has_empty_variable))
}

// A supplier may not run.
pub spec fn supplies(tasks: [Task], supplier: Int, reader: Int, input: Input) -> Bool {
  opaque

  claim if result { 0 <= supplier < tasks.size }

  any name: Text {
    counts_for(tasks, supplier, name, reader, input) and overlaps(input.target, name)
  }
}

// The supplier makes all of the input, by that name or through a folder.
pub spec fn supplies_whole(tasks: [Task], supplier: Int, reader: Int, input: Input) -> Bool {
  any name: Text {
    counts_for(tasks, supplier, name, reader, input) and covers(name, input.target.text())
  }
}

// One job has to make all of it. Any other input can be gathered from several, or be checked in.
pub spec fn cannot_be_gathered(repository: [Text], input: Input) -> Bool {
  input.usage == :required and input.target is :name(_) and not is_in(repository, input)
}

pub spec fn has_whole_maker(tasks: [Task], reader: Int, input: Input) -> Bool {
  is_required_name(input)
    and any other in 0..tasks.size { supplies_whole(tasks, other, reader, input) }
}

pub spec fn modifies(tasks: [Task], job: Int, name: Text) -> Bool {
  0 <= job < tasks.size and any input in tasks[job].inputs {
    input.usage == :modified and input.target is :name(own) and own == name
  }
}

pub spec fn changes(tasks: [Task], job: Int, input: Input) -> Bool {
  0 <= job < tasks.size and any own in tasks[job].inputs {
    own.usage == :modified and own.target is :name(name) and overlaps(input.target, name)
  }
}

pub spec fn Origins.are_of(self, tasks: [Task]) -> Bool {
  every name: Text {
    every job: Size {
      @made.listings.listing(name).has(job) == offers(tasks, job, name)
        and @left_blank.listings.listing(name).has(job) == leaves_blank(tasks, job, name)
        and @modified.listings.listing(name).has(job) == modifies(tasks, job, name)
    }
  }
}

pub fn Origins.new(tasks: [Task], repository: [Text]) -> Origins {
  claim result.are_of(tasks) and result.repository == repository

  // The repository is indexed as if it were one job.
  var kept = Listings()
  kept.add(0, repository)
  checked_in = Index(kept, tasks, _ => true)

  made = Index(offered_by(tasks), tasks, input => not needs_one_maker(input, checked_in))
  left_blank = Index(left_blank_by(tasks), tasks, _ => true)
  modified = Index(modified_by(tasks), tasks, _ => true)
  Origins { repository: copy repository, checked_in, made, left_blank, modified }
}

fn offered_by(tasks: [Task]) -> Listings {
  claim every name: Text {
    every job: Size { result.listing(name).has(job) == offers(tasks, job, name) }
  }

  var offered = Listings()
  for at, task in tasks {
    offered.add(at, task.outputs.filter(it => it.kind != :incomplete).map(it => it.name))
  }

  offered
}

fn left_blank_by(tasks: [Task]) -> Listings {
  claim every name: Text {
    every job: Size {
      result.listing(name).has(job) == leaves_blank(tasks, job, name)
    }
  }

  var blank = Listings()
  for at, task in tasks {
    blank.add(at, task.outputs.filter(it => it.kind == :incomplete).map(it => it.name))
  }

  blank
}

fn modified_by(tasks: [Task]) -> Listings {
  claim every name: Text {
    every job: Size { result.listing(name).has(job) == modifies(tasks, job, name) }
  }

  var modified = Listings()
  for at, task in tasks {
    modified.add(
      at,
      task.inputs.filter_map(input => if input.usage == :modified and input.target is :name(name) {
        name
      } else {
        none
      }),
    )
  }

  modified
}

pub fn Origins.is_checked_in(self, input: Input) -> Bool {
  claim result == is_in(@repository, input)

  not @checked_in.of(input.target).is_empty()
}

pub fn Origins.needs_one_maker(self, input: Input) -> Bool {
  claim result == cannot_be_gathered(@repository, input)

  needs_one_maker(input, @checked_in)
}

fn needs_one_maker(input: Input, checked_in: Index) -> Bool {
  input.usage == :required and input.target is :name(_) and checked_in.of(input.target).is_empty()
}

// Returns the jobs that make the whole of this file, whether or not they run.
pub fn Origins.makers(self, file: Str) -> List<Size> { @made.listings.of(file) }

// Returns the other jobs that count as making the whole of an input that isn't a pattern.
pub fn Origins.other_makers(self, tasks: [Task], reader: Size, input: Input) -> List<Size> {
  proved require @are_of(tasks)
  claim every other: Size {
    result.has(other) == supplies_whole(tasks, other, reader, input)
  }

  file = input.target.text()
  counted(@makers(file), @left_blank.listings.of(file), reader, input)
}

pub fn Origins.suppliers(self, tasks: [Task], reader: Size, input: Input) -> List<Size> {
  proved require @are_of(tasks)
  claim every other: Size { result.has(other) == supplies(tasks, other, reader, input) }

  counted(@made.of(input.target), @left_blank.of(input.target), reader, input)
}

// Returns the jobs that count for the reader's input, once each and in order.
fn counted(always: [Size], if_blank: [Size], reader: Size, input: Input) -> List<Size> {
  claim every job: Size {
    result.has(job)
      == (job != reader and (always.has(job) or (if_blank.has(job) and input.has_empty_variable)))
  }

  var jobs = always.filter(job => job != reader)
  if not if_blank.is_empty() and input.has_empty_variable {
    jobs += if_blank.filter(job => job != reader)
    jobs.sort()
    jobs.dedup()
  }

  jobs
}

pub fn Origins.modifiers(self, input: Input) -> [Size] { @modified.of(input.target) }
