// Finds the jobs that make each file, by its own name or through a folder.
import ./file_names { covers }
import ./job_outputs { has_output }
import ./listings { Listings }
import ./schedule { Task }

pub spec fn lists(tasks: [Task], job: Int, output: Text) -> Bool {
  0 <= job < tasks.size and has_output(tasks[job].outputs, output, :current)
}

pub spec fn makes(tasks: [Task], job: Int, file: Text) -> Bool {
  0 <= job < tasks.size
    and any output in tasks[job].outputs { output.kind == :current and covers(output.name, file) }
}

pub spec fn are_outputs(made: Listings, tasks: [Task], counted: [Bool]) -> Bool {
  counted.size == tasks.size and every output: Text {
    every job: Size {
      made.listing(output).has(job) == (lists(tasks, job, output) and counted[job])
    }
  }
}

pub fn outputs_of(tasks: [Task], counted: [Bool]) -> Listings {
  require counted.size == tasks.size
  claim are_outputs(result, tasks, counted)

  var made = Listings()
  for at, task in tasks {
    here = task.outputs.filter(output => output.kind != :elsewhere)
    made.add(at, here.map(output => output.name), counted[at])
  }

  made
}
