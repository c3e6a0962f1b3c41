// Finds the jobs that list a name which overlaps an input, without trying every name.
import ./file_names { covers }
import ./inputs { Input, overlaps }
import ./listings { Listings }
import ./schedule { Task }

// All jobs that read the same input share one search.
pub type Index { pub readonly listings: Listings, found: Map<Input, List<Size>> }
  claim every input, jobs in @found { are_overlapping(jobs, input, @listings) }

pub spec fn are_overlapping(jobs: [Size], input: Input, listed: Listings) -> Bool {
  every job: Size {
    jobs.has(job) == any name: Text { listed.listing(name).has(job) and overlaps(input, name) }
  }
}

// The index can only be asked about those of the tasks' inputs that are wanted.
pub fn Index.new(take listed: Listings, tasks: [Task], is_wanted: fn(Input) -> Bool) -> Index {
  claim identical(result.listings, old listed)

  var found = Map<Input, List<Size>>()
  if not listed.is_empty() and tasks.any(task => task.inputs.any(is_wanted)) {
    names = listed.names().sorted()
    for task in tasks {
      for input in task.inputs {
        if is_wanted(input) and not found.has(input) { found[input] = search(input, listed, names) }
      }
    }
  }

  Index { listings: listed, found }
}

// Returns each job once, in order.
pub fn Index.of(self, input: Input) -> [Size] {
  claim are_overlapping(result, input, @listings)

  if @listings.is_empty() { return [] }
  @found.get(input) else panic("Index.new was given every input that's asked about")
}

fn search(input: Input, listed: Listings, sorted_names: [Text]) -> List<Size> {
  proved require sorted_names.is_sorted()
  proved require every name: Text { listed.listing(name).is_empty() or sorted_names.has(name) }
  claim are_overlapping(result, input, listed)

  stem = input.stem()
  prove every name: Text {
    if overlaps(input, name) { name.starts_with(stem) or covers(name, stem) }
  }

  var jobs = List<Size>()
  add_overlapping(edit jobs, input, listed, listed.covering(stem))
  add_overlapping(edit jobs, input, listed, starting_with(stem, sorted_names))
  jobs.sort()
  jobs.dedup()
  jobs
}

fn add_overlapping(edit jobs: List<Size>, input: Input, listed: Listings, names: [Text]) {
  claim every job: Size {
    jobs.has(job)
      == ((old jobs).has(job)
        or any name in names { listed.listing(name).has(job) and overlaps(input, name) })
  }

  for next in names {
    if input.overlaps(next) { jobs.extend(listed.listing(next)) }
  }
}

fn starting_with(start: Str, names: [Text]) -> [Text] {
  proved require names.is_sorted()
  claim every name: Text {
    result.has(name) == (names.has(name) and name.starts_with(start))
  }

  rest = names[names.partition_point(name => name < start)..]
  rest[..rest.partition_point(name => name.starts_with(start))]
}
