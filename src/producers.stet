// Finds the jobs that make each file, by its own name or through a folder.
import bitset { BitSet }
import ./file_names { covers }
import ./schedule { Task }

pub type Producers { by_output: Map<Text, List<Size>>, output_sizes: BitSet }
  claim every output, _ in @by_output { @output_sizes.has(output.size) }

pub spec fn lists(tasks: [Task], job: Int, output: Text) -> Bool {
  0 <= job < tasks.size and tasks[job].outputs.has(output)
}

pub spec fn makes(tasks: [Task], job: Int, file: Text) -> Bool {
  0 <= job < tasks.size and any output in tasks[job].outputs { covers(output, file) }
}

pub spec fn Producers.are_of(self, tasks: [Task], counted: [Bool]) -> Bool {
  counted.size == tasks.size and every output: Text {
    every job: Size {
      @listing(output).has(job) == (lists(tasks, job, output) and counted[job])
    }
  }
}

// A job that isn't counted makes nothing, but its outputs keep their places in `files`.
pub fn Producers.new(tasks: [Task], counted: [Bool]) -> Producers {
  require counted.size == tasks.size
  claim result.are_of(tasks, counted)

  var producers = Producers { by_output: Map(), output_sizes: BitSet.new() }
  for at, task in tasks { producers.add(at, task.outputs, counted[at]) }

  producers
}

fn Producers.add(edit self, producer: Size, outputs: [Text], is_counted: Bool) {
  claim every name: Text {
    every job: Size {
      @listing(name).has(job)
        == ((old self).listing(name).has(job)
          or (is_counted and job == producer and outputs.has(name)))
    }
  }

  for done, output in outputs {
    invariant every name: Text {
      every job: Size {
        @listing(name).has(job)
          == ((old self).listing(name).has(job)
            or (is_counted and job == producer and outputs[..done].has(name)))
      }
    }

    @output_sizes.add(output.size)
    edit jobs = @by_output.get_or_insert(output, [])
    if is_counted { jobs.push(producer) }
  }
}

// Returns the jobs that list this very name.
pub fn Producers.listing(self, output: Str) -> [Size] {
  if @by_output.get(output) is some(jobs) { jobs } else { [] }
}

// Returns the jobs that make the file, once each and in order.
pub fn Producers.of(self, file: Str) -> List<Size> {
  var jobs = file_names.covering(file, @output_sizes).flat_map(output => @listing(output))
  jobs.sort()
  jobs.dedup()
  jobs
}

// Tests the same jobs as `of` returns, without gathering them first.
pub inline fn Producers.any_of(self, file: Str, is_wanted: fn(Size) -> Bool) -> Bool {
  file_names.covering(file, @output_sizes).any(output => @listing(output).any(is_wanted))
}

pub fn Producers.files(self) -> List<Text> {
  claim every file: Text { @listing(file).is_empty() or result.has(file) }
  claim result.all_distinct(file => file)

  @by_output.keys()
}
