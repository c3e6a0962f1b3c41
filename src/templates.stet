// Gives each job the lines of the templates that it extends.
part proofs/templates

import ./block_order
import ./source { Block, Source }
import ./words { Mistake }

// Each job has the lines of all its templates, and then its own. Nothing else has changed.
pub spec fn are_applied(before: Source, after: Source) -> Bool {
  identical(after.triggers, before.triggers)
    and identical(after.repository, before.repository)
    and identical(after.templates, before.templates)
    and after.jobs.keys() == before.jobs.keys()
    and every at, job in before.jobs.values() {
      inherits(after.jobs.values()[at], job, before.templates)
    }
}

spec fn inherits(merged: Block, job: Block, templates: Map<Text, Block>) -> Bool {
  opaque

  merged.name == job.name and merged.line == job.line and any names: List<Text> {
    are_ancestors(names, job, templates)
      and has_lines_of(merged, blocks_named(names, templates) + [job])
  }
}

// These are the templates that the job extends, directly or not, once each. This doesn't give their
// whole order, which only matters to an axis that two of them have.
spec fn are_ancestors(names: [Text], job: Block, templates: Map<Text, Block>) -> Bool {
  names.all_distinct(name => name)
    and every parent in job.parents { names.has(parent.name) }
    and every name in names {
      templates.get(name) is some(template)
        and every parent in template.parents { names.has(parent.name) }
    }
    and every at, name in names {
      extends(job, name)
        or any later in at + 1..names.size { template_extends(templates, names[later], name) }
    }
}

spec fn extends(block: Block, name: Text) -> Bool {
  any parent in block.parents { parent.name == name }
}

spec fn template_extends(templates: Map<Text, Block>, child: Text, name: Text) -> Bool {
  templates.get(child) is some(template) and extends(template, name)
}

spec fn blocks_named(names: [Text], templates: Map<Text, Block>) -> [Block] {
  last = names.last() else return []
  before = blocks_named(names[..names.size - 1], templates)
  if templates.get(last) is some(template) { before + [template] } else { before }
}

spec fn has_lines_of(merged: Block, blocks: [Block]) -> Bool {
  identical(merged.conditions, blocks.flat_map(block => block.conditions))
    and identical(merged.axes, blocks.flat_map(block => block.axes))
    and identical(merged.excludes, blocks.flat_map(block => block.excludes))
    and identical(merged.needs, blocks.flat_map(block => block.needs))
    and identical(merged.after, blocks.flat_map(block => block.after))
    and identical(merged.tests, blocks.flat_map(block => block.tests))
    and identical(merged.inputs, blocks.flat_map(block => block.inputs))
    and identical(merged.optional_inputs, blocks.flat_map(block => block.optional_inputs))
    and identical(merged.outputs, blocks.flat_map(block => block.outputs))
    and identical(merged.modified, blocks.flat_map(block => block.modified))
}

pub fn apply(edit written: Source) {
  claim if succeeds { are_applied(old written, written) }

  for _, block in written.templates { check_parents(block, written.templates) }
  for _, block in written.jobs { check_parents(block, written.templates) }
  _ = block_order.sort(
    written.templates,
    "templates extend each other",
    block => block.parents.map(parent => parent.name),
  )

  for _, edit job in written.jobs { job = with_templates(job, written.templates) }
}

fn with_templates(job: Block, templates: Map<Text, Block>) -> Block {
  claim inherits(result, job, templates)

  var merged = Block { name: job.name, line: job.line }
  names = ancestors(job, templates)
  for done, name in names {
    invariant merged.name == job.name and merged.line == job.line
    invariant has_lines_of(merged, blocks_named(names[..done], templates))

    add_lines(edit merged, templates[name])
  }

  add_lines(edit merged, job)
  prove has_lines_of(merged, blocks_named(names, templates) + [job])
  merged
}

fn check_parents(block: Block, templates: Map<Text, Block>) {
  for parent in block.parents {
    if not templates.has(parent.name) {
      fail Mistake { line: parent.line, message: "there's no template named {parent.name}" }
    }
  }
}

type Visit = enter(Text) | leave(Text)

// Returns the job's templates from left to right, each after those that it extends. One that's
// reached twice only counts the first time, so that it can't undo a change to one of its axes.
fn ancestors(job: Block, templates: Map<Text, Block>) -> List<Text> {
  claim are_ancestors(result, job, templates)

  var order = List<Text>(), seen = Set<Text>(), pending = visits_to_parents(job)
  while pending.pop() is some(visit) {
    invariant are_seen_once(seen, order, pending)
    invariant has_parents_ahead(job, seen, pending)
    invariant every name in seen {
      templates.get(name) is some(template) and has_parents_ahead(template, seen, pending)
    }

    invariant are_wanted_finished(order, pending, job, templates)
    invariant are_wanted_pending(pending, job, templates)

    match visit {
      :enter(name) => if seen.add(name) {
        pending.push(:leave(name))
        pending += visits_to_parents(templates[name])
      }
      :leave(name) => order.push(name)
    }
  }

  order
}

// They're reversed because they go on a stack.
fn visits_to_parents(block: Block) -> List<Visit> {
  claim every visit in result { visit is :enter(name) and extends(block, name) }
  claim every parent in block.parents { result.has(:enter(parent.name)) }

  block.parents.reversed().map(parent => Visit.enter(parent.name))
}

fn add_lines(edit merged: Block, from: Block) {
  merged.conditions += from.conditions
  merged.axes += from.axes
  merged.excludes += from.excludes
  merged.needs += from.needs
  merged.after += from.after
  merged.tests += from.tests
  merged.inputs += from.inputs
  merged.optional_inputs += from.optional_inputs
  merged.outputs += from.outputs
  merged.modified += from.modified
}
