// Finds the jobs that list a name which overlaps an input, without trying every name.
import ./file_names { covers }
import ./inputs { Input, Target, overlaps }
import ./listings { Listings }
import ./schedule { Task }

// All jobs that read the same target share one search.
pub type Index { pub readonly listings: Listings, found: Map<Target, List<Size>> }
  claim every target, jobs in @found { are_overlapping(jobs, target, @listings) }

pub spec fn are_overlapping(jobs: [Size], target: Target, listed: Listings) -> Bool {
  every job: Size {
    jobs.has(job) == any name: Text { listed.listing(name).has(job) and overlaps(target, name) }
  }
}

// Only those of the tasks' inputs that are wanted are searched for, and `of` panics for any other.
pub fn Index.new(take listed: Listings, tasks: [Task], is_wanted: fn(Input) -> Bool) -> Index {
  claim identical(result.listings, old listed)

  var found = Map<Target, List<Size>>()
  if not listed.is_empty() and tasks.any(task => task.inputs.any(is_wanted)) {
    names = listed.names().sorted()
    for task in tasks {
      for input in task.inputs {
        target = input.target
        if is_wanted(input) and not found.has(target) {
          found[target] = search(target, listed, names)
        }
      }
    }
  }

  Index { listings: listed, found }
}

// Returns each job once, in order.
pub fn Index.of(self, target: Target) -> [Size] {
  claim are_overlapping(result, target, @listings)

  if @listings.is_empty() { return [] }
  @found.get(target) else panic("Index.new was given every target that's asked about")
}

fn search(target: Target, listed: Listings, sorted_names: [Text]) -> List<Size> {
  proved require sorted_names.is_sorted()
  proved require every name: Text { listed.listing(name).is_empty() or sorted_names.has(name) }
  claim are_overlapping(result, target, listed)

  stem = target.stem()
  prove every name: Text {
    if overlaps(target, name) { name.starts_with(stem) or covers(name, stem) }
  }

  var jobs = List<Size>()
  add_overlapping(edit jobs, target, listed, listed.covering(stem))
  add_overlapping(edit jobs, target, listed, starting_with(stem, sorted_names))
  jobs.sort()
  jobs.dedup()
  jobs
}

fn add_overlapping(edit jobs: List<Size>, target: Target, listed: Listings, names: [Text]) {
  claim every job: Size {
    jobs.has(job)
      == ((old jobs).has(job)
        or any name in names { listed.listing(name).has(job) and overlaps(target, name) })
  }

  for next in names {
    if target.overlaps(next) { jobs.extend(listed.listing(next)) }
  }
}

fn starting_with(start: Str, names: [Text]) -> [Text] {
  proved require names.is_sorted()
  claim every name: Text {
    result.has(name) == (names.has(name) and name.starts_with(start))
  }

  rest = names[names.partition_point(name => name < start)..]
  rest[..rest.partition_point(name => name.starts_with(start))]
}
