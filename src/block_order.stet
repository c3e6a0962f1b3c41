// Sorts jobs by what they wait for, and templates by what they extend.
import graph
import ./source { Block }
import ./words { Mistake }

pub spec fn lists_each_once(names: [Text], blocks: Map<Text, Block>) -> Bool {
  names.all_distinct(name => name) and every name, _ in blocks { names.has(name) }
}

// Returns the names of the blocks, each after those that it mentions, which all have to exist.
// `relation` words the mistake if there's no such order.
pub fn sort(
  blocks: Map<Text, Block>,
  relation: Str,
  mentions: fn(Block) -> List<Text>,
) -> List<Text> {
  claim if succeeds { lists_each_once(result, blocks) }

  var edges = List<(Text, Text)>()
  for name, block in blocks {
    for other in mentions(block) { edges.push((name, other)) }
  }

  match graph.dependency_order(blocks.keys(), edges) {
    :sorted(names) => {
      // The library makes no claims, and a job that it dropped would go unchecked.
      listed = Set.of(names)
      if listed.size != names.size or not blocks.all((name, _) => listed.has(name)) {
        panic("sorting lost or repeated a block")
      }

      names
    }
    :cycle(names) => fail Mistake {
      line: blocks[names[0]].line,
      message: "{relation} in a circle: {names.join(" -> ")} -> {names[0]}",
    }
  }
}
