// Says which jobs make, count for or modify each file under one trigger, and what's checked in.
import ./file_names { covers }
import ./inputs { Input, is_required_name, overlaps }
import ./job_outputs { Kind, Output, has_output }
import ./listings { Listings }
import ./name_index { Index }
import ./schedule { Schedule, Task, will_run }

pub type Origins {
  pub readonly repository: List<Text>,
  checked_in: Index,
  offered: Index,
  incomplete: Index,
  modified: Index,

  // These are all in `offered` too. They're listed again so that looking for a job that runs never
  // has to pass thousands that don't.
  pub readonly running: Listings,
}
  claim every name: Text {
    every job: Size {
      @checked_in.listings.listing(name).has(job) == (job == 0 and @repository.has(name))
    }
  }

// Why a job is listed under a name. Origins has a field for each.
type Role =
  | offered     // It counts for the name as an output, whether or not it runs.
  | incomplete  // The same, but only for an input with an empty variable.
  | modified    // It rewrites the name in place.
  | running     // It runs, and has the name as an output.

spec fn has_role(tasks: [Task], job: Int, name: Text, role: Role) -> Bool {
  match role {
    :offered => lists(tasks, job, name)
      or (0 <= job < tasks.size and has_output(tasks[job].outputs, name, :elsewhere))
    :incomplete => 0 <= job < tasks.size and has_output(tasks[job].outputs, name, :incomplete)
    :modified => modifies(tasks, job, name)
    :running => lists(tasks, job, name) and will_run(tasks, job)
  }
}

pub spec fn is_in(repository: [Text], input: Input) -> Bool {
  any name in repository { overlaps(input.target, name) }
}

pub spec fn lists(tasks: [Task], job: Int, name: Text) -> Bool {
  0 <= job < tasks.size and has_output(tasks[job].outputs, name, :current)
}

// The job makes the file, by its own name or through a folder.
pub spec fn makes(tasks: [Task], job: Int, file: Text) -> Bool {
  0 <= job < tasks.size
    and any output in tasks[job].outputs { output.kind == :current and covers(output.name, file) }
}

// Another job counts for this name when the reader's input is checked.
pub spec fn counts_for(tasks: [Task], other: Int, name: Text, reader: Int, input: Input) -> Bool {
  other != reader
    and (has_role(tasks, other, name, :offered)
      or (has_role(tasks, other, name, :incomplete) and input.has_empty_variable))
}

// A supplier may not run.
pub spec fn supplies(tasks: [Task], supplier: Int, reader: Int, input: Input) -> Bool {
  opaque

  claim if result { 0 <= supplier < tasks.size }

  any name: Text {
    counts_for(tasks, supplier, name, reader, input) and overlaps(input.target, name)
  }
}

// The supplier makes all of the input, by that name or through a folder.
pub spec fn supplies_whole(tasks: [Task], supplier: Int, reader: Int, input: Input) -> Bool {
  any name: Text {
    counts_for(tasks, supplier, name, reader, input) and covers(name, input.target.text())
  }
}

// One job has to make all of it. Any other input can be gathered from several, or be checked in.
pub spec fn cannot_be_gathered(repository: [Text], input: Input) -> Bool {
  input.usage == :required and input.target is :name(_) and not is_in(repository, input)
}

pub spec fn has_whole_maker(tasks: [Task], reader: Int, input: Input) -> Bool {
  is_required_name(input)
    and any other in 0..tasks.size { supplies_whole(tasks, other, reader, input) }
}

pub spec fn modifies(tasks: [Task], job: Int, name: Text) -> Bool {
  0 <= job < tasks.size and any own in tasks[job].inputs {
    own.usage == :modified and own.target is :name(modified) and modified == name
  }
}

pub spec fn changes(tasks: [Task], job: Int, input: Input) -> Bool {
  0 <= job < tasks.size and any own in tasks[job].inputs {
    own.usage == :modified and own.target is :name(name) and overlaps(input.target, name)
  }
}

pub spec fn Origins.are_of(self, tasks: [Task]) -> Bool {
  are_listed(@offered.listings, tasks, :offered)
    and are_listed(@incomplete.listings, tasks, :incomplete)
    and are_listed(@modified.listings, tasks, :modified)
    and are_listed(@running, tasks, :running)
}

spec fn are_listed(listed: Listings, tasks: [Task], role: Role) -> Bool {
  every name: Text {
    every job: Size {
      listed.listing(name).has(job) == has_role(tasks, job, name, role)
    }
  }
}

pub fn Origins.new(run: Schedule, repository: [Text]) -> Origins {
  claim result.are_of(run.tasks) and result.repository == repository

  // The repository is indexed as if it were one job.
  var kept = Listings()
  kept.add(0, repository.map(name => name[..]))
  checked_in = Index(kept, run.tasks, _ => true)

  // Most inputs need one maker, which is found by its name, so searching for their suppliers would
  // be wasted. The index panics if it's asked about an input that's left out here. Only `suppliers`
  // asks it, and that's proved never to be called for these.
  offered =
    Index(listings_of(run, :offered), run.tasks, input => not needs_one_maker(input, checked_in))

  Origins {
    repository: copy repository,
    checked_in,
    offered,
    incomplete: Index(listings_of(run, :incomplete), run.tasks, _ => true),
    modified: Index(listings_of(run, :modified), run.tasks, _ => true),
    running: listings_of(run, :running),
  }
}

fn listings_of(run: Schedule, role: Role) -> Listings {
  claim are_listed(result, run.tasks, role)

  var listed = Listings()
  for job in 0..run.tasks.size {
    invariant every name: Text {
      every other: Size {
        listed.listing(name).has(other) == (other < job and has_role(run.tasks, other, name, role))
      }
    }

    listed.add(job, names_in_role(run, job, role))
  }

  listed
}

fn names_in_role(run: Schedule, job: Size, role: Role) -> List<Str> {
  claim every name: Text { result.has(name) == has_role(run.tasks, job, name, role) }

  outputs = run.tasks[job].outputs
  match role {
    :offered => names_of(outputs, kind => kind != :incomplete)
    :incomplete => names_of(outputs, kind => kind == :incomplete)
    :modified => run.tasks[job].inputs.filter_map(input => input.modified_name())
    :running => names_of(outputs, kind => kind == :current and run.runs[job])
  }
}

inline fn names_of(outputs: [Output], is_wanted: fn(Kind) -> Bool) -> List<Str> {
  outputs.filter_map(output => if is_wanted(output.kind) { output.name[..] } else { none })
}

pub fn Origins.is_checked_in(self, input: Input) -> Bool {
  claim result == is_in(@repository, input)

  not @checked_in.of(input.target).is_empty()
}

pub fn Origins.needs_one_maker(self, input: Input) -> Bool {
  claim result == cannot_be_gathered(@repository, input)

  needs_one_maker(input, @checked_in)
}

fn needs_one_maker(input: Input, checked_in: Index) -> Bool {
  input.usage == :required and input.target is :name(_) and checked_in.of(input.target).is_empty()
}

// Returns the other jobs that count as making the whole of an input that isn't a pattern.
pub fn Origins.other_makers(self, tasks: [Task], reader: Size, input: Input) -> List<Size> {
  proved require @are_of(tasks)
  claim every other: Size {
    result.has(other) == supplies_whole(tasks, other, reader, input)
  }

  file = input.target.text()
  counted(@offered.listings.of(file), @incomplete.listings.of(file), reader, input)
}

pub fn Origins.suppliers(self, tasks: [Task], reader: Size, input: Input) -> List<Size> {
  proved require @are_of(tasks), not cannot_be_gathered(@repository, input)
  claim every other: Size { result.has(other) == supplies(tasks, other, reader, input) }

  counted(@offered.of(input.target), @incomplete.of(input.target), reader, input)
}

// Returns the jobs that count for the reader's input, once each and in order.
fn counted(offered: [Size], incomplete: [Size], reader: Size, input: Input) -> List<Size> {
  claim every job: Size {
    result.has(job)
      == (job != reader
        and (offered.has(job) or (incomplete.has(job) and input.has_empty_variable)))
  }

  var jobs = offered.filter(job => job != reader)
  if not incomplete.is_empty() and input.has_empty_variable {
    jobs += incomplete.filter(job => job != reader)
    jobs.sort()
    jobs.dedup()
  }

  jobs
}

pub fn Origins.modifiers(self, input: Input) -> [Size] { @modified.of(input.target) }
