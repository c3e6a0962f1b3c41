// What's true at each step of the search for a job's templates.
part of templates

// A template that's been seen is either finished or waiting to be left, and only once.
spec fn are_seen_once(seen: Set<Text>, order: [Text], pending: [Visit]) -> Bool {
  every name: Text {
    seen.has(name) == (order.has(name) or pending.has(:leave(name)))
  }
    and order.all_distinct(name => name)
    and every at, visit in pending {
      if visit is :leave(name) {
        not order.has(name) and every below in 0..at { pending[below] != visit }
      }
    }
}

spec fn has_parents_ahead(block: Block, seen: Set<Text>, pending: [Visit]) -> Bool {
  every parent in block.parents { seen.has(parent.name) or pending.has(:enter(parent.name)) }
}

spec fn leaves_child_of(visit: Visit, name: Text, templates: Map<Text, Block>) -> Bool {
  visit is :leave(child) and template_extends(templates, child, name)
}

spec fn are_wanted_finished(
  order: [Text],
  pending: [Visit],
  job: Block,
  templates: Map<Text, Block>,
) -> Bool {
  every at, name in order {
    extends(job, name)
      or any later in at + 1..order.size { template_extends(templates, order[later], name) }
      or any visit in pending { leaves_child_of(visit, name, templates) }
  }
}

spec fn are_wanted_pending(pending: [Visit], job: Block, templates: Map<Text, Block>) -> Bool {
  every at, visit in pending {
    extends(job, visit.template())
      or any below in 0..at { leaves_child_of(pending[below], visit.template(), templates) }
  }
}

spec fn Visit.template(self) -> Text {
  match self {
    :enter(name) | :leave(name) => name
  }
}
