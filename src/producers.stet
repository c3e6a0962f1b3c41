// Finds the jobs that make each file, by its own name or through a folder.
import ./file_names { covers }
import ./listings { Listings }
import ./schedule { Task }

pub spec fn lists(tasks: [Task], job: Int, output: Text) -> Bool {
  0 <= job < tasks.size and tasks[job].outputs.has(output)
}

pub spec fn makes(tasks: [Task], job: Int, file: Text) -> Bool {
  0 <= job < tasks.size and any output in tasks[job].outputs { covers(output, file) }
}

pub spec fn are_outputs(made: Listings, tasks: [Task], counted: [Bool]) -> Bool {
  counted.size == tasks.size and every output: Text {
    every job: Size {
      made.listing(output).has(job) == (lists(tasks, job, output) and counted[job])
    }
  }
}

pub fn outputs_of(tasks: [Task], counted: [Bool]) -> Listings {
  require counted.size == tasks.size
  claim are_outputs(result, tasks, counted)

  var made = Listings()
  for at, task in tasks { made.add(at, task.outputs, counted[at]) }

  made
}
