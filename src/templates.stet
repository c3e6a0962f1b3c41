// Gives each job the lines of the templates that it extends.
import ./block_order
import ./source { Block, Source }
import ./words { Mistake }

pub fn apply(edit written: Source) {
  for _, block in written.templates { check_parents(block, written.templates) }
  for _, block in written.jobs { check_parents(block, written.templates) }
  _ = block_order.sort(
    written.templates,
    "templates extend each other",
    block => block.parents.map(parent => parent.name),
  )

  for _, edit job in written.jobs {
    var merged = Block { name: job.name, line: job.line }
    for name in ancestors(job, written.templates) {
      add_lines(edit merged, written.templates[name])
    }

    add_lines(edit merged, job)
    job = merged
  }
}

fn check_parents(block: Block, templates: Map<Text, Block>) {
  for parent in block.parents {
    if not templates.has(parent.name) {
      fail Mistake { line: parent.line, message: "there's no template named {parent.name}" }
    }
  }
}

type Visit = enter(Text) | leave(Text)

// Returns the job's templates from left to right, each after those that it extends. One that's
// reached twice only counts the first time, so that it can't undo a change to one of its axes.
fn ancestors(job: Block, templates: Map<Text, Block>) -> List<Text> {
  var order = List<Text>(), seen = Set<Text>(), pending = visits_to_parents(job)
  while pending.pop() is some(visit) {
    match visit {
      :enter(name) => if seen.add(name) {
        pending.push(:leave(name))
        pending += visits_to_parents(templates[name])
      }
      :leave(name) => order.push(name)
    }
  }

  order
}

// They're reversed because they go on a stack.
fn visits_to_parents(block: Block) -> List<Visit> {
  block.parents.reversed().map(parent => Visit.enter(parent.name))
}

fn add_lines(edit merged: Block, from: Block) {
  merged.conditions += from.conditions
  merged.axes += from.axes
  merged.excludes += from.excludes
  merged.needs += from.needs
  merged.after += from.after
  merged.tests += from.tests
  merged.inputs += from.inputs
  merged.outputs += from.outputs
}
