// Sorts jobs by what they wait for, and templates by what they extend.
import graph
import ./source { Block }
import ./words { Mistake }

// Returns the names of the blocks, each after those that it mentions, which all have to exist.
// `relation` words the mistake if there's no such order.
pub fn sort(
  blocks: Map<Text, Block>,
  relation: Str,
  mentions: fn(Block) -> List<Text>,
) -> List<Text> {
  var edges = List<(Text, Text)>()
  for name, block in blocks {
    for other in mentions(block) { edges.push((name, other)) }
  }

  match graph.dependency_order(blocks.keys(), edges) {
    :sorted(names) => names
    :cycle(names) => fail Mistake {
      line: blocks[names[0]].line,
      message: "{relation} in a circle: {names.join(" -> ")} -> {names[0]}",
    }
  }
}
