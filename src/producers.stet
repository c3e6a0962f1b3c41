// Finds the jobs that declare each file as an output, whether or not they run.
import ./file_names { covers }
import ./schedule { Task }

pub type Producers { by_file: Map<Text, List<Size>> }

pub spec fn lists(tasks: [Task], job: Int, output: Text) -> Bool {
  0 <= job < tasks.size and tasks[job].outputs.has(output)
}

pub spec fn makes(tasks: [Task], job: Int, file: Text) -> Bool {
  0 <= job < tasks.size and any output in tasks[job].outputs { covers(output, file) }
}

pub spec fn Producers.are_of(self, tasks: [Task]) -> Bool {
  every file: Text {
    every job: Size { @of(file).has(job) == makes(tasks, job, file) }
  }
}

pub fn Producers.new(tasks: [Task]) -> Producers {
  claim result.are_of(tasks)

  var producers = Producers { by_file: Map() }
  for at, task in tasks { producers.add(at, task.outputs) }

  producers
}

fn Producers.add(edit self, producer: Size, outputs: [Text]) {
  claim every file: Text {
    every job: Size {
      @of(file).has(job)
        == ((old self).of(file).has(job) or (job == producer and outputs.has(file)))
    }
  }

  for done, output in outputs {
    invariant every file: Text {
      every job: Size {
        @of(file).has(job)
          == ((old self).of(file).has(job) or (job == producer and outputs[..done].has(file)))
      }
    }

    @by_file.get_or_insert(output, []).push(producer)
  }
}

pub fn Producers.of(self, file: Str) -> [Size] {
  if @by_file.get(file) is some(jobs) { jobs } else { [] }
}

pub fn Producers.files(self) -> List<Text> {
  claim every file: Text { @of(file).is_empty() or result.has(file) }
  claim result.all_distinct(file => file)

  @by_file.keys()
}
