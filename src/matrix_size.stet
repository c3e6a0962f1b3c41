// Counts a matrix's combinations without building them, since even those that come before a limit
// can take minutes and gigabytes.
import ./matrix { Exclusion }

// The exclusions make a tree, with a node for each way in which one begins. The root comes first.
type Tree = List<Node>

// Axes and values are given by their positions.
data Node {
  is_excluded: Bool = false,                     // An exclusion ends here.
  last_axis: Int = -1,                           // No later axis leads on from here.
  children: Map<Size, Map<Size, Size>> = Map(),  // By axis, and then by value.
}

// How many of the combinations so far are waiting at each list of nodes. Those at the same nodes
// will meet the same exclusions, so nothing else about them matters.
type Counts = Map<List<Size>, Int>

// Returns whether adding each axis in turn to what the earlier ones and their exclusions left never
// gives more combinations than the limit.
pub fn stays_within(limit: Size, axes: [Set<Text>], take exclusions: List<Exclusion>) -> Bool {
  tree = tree_of(exclusions, axes)
  named = Set.of(tree.flat_map(node => node.children.keys()))
  var counts = Counts.of_pairs([([0], 1)])
  for axis, values in axes {
    // An axis with one value that no exclusion names changes no count. Adding it would still visit
    // every entry in `counts`, and a matrix can have thousands of such axes.
    if values.size == 1 and not named.has(axis) { continue }
    if counts.values().sum() > limit / values.size { return false }
    counts = extended(counts, tree, axis, values.size)
  }

  true
}

fn tree_of(take exclusions: List<Exclusion>, axes: [Set<Text>]) -> Tree {
  var tree: Tree = [Node {}]
  for edit exclusion in exclusions {
    // One from a template may name a value that the job has replaced, and then excludes nothing.
    if not exclusion.choices.all(choice => axes[choice.axis].has(choice.value)) { continue }

    exclusion.choices.sort_by(choice => choice.axis)
    var at: Size = 0
    for choice in exclusion.choices {
      value = axes[choice.axis].position(choice.value) else panic("the axis has this value")
      unused = tree.size
      tree[at].last_axis = max(tree[at].last_axis, choice.axis)
      at = tree[at].children.get_or_insert(choice.axis, Map()).get_or_insert(value, unused)
      if at == unused { tree.push(Node {}) }
    }

    tree[at].is_excluded = true
  }

  tree
}

// Adds an axis with this many values, and leaves out what's then excluded.
fn extended(counts: Counts, tree: Tree, axis: Size, width: Size) -> Counts {
  var longer = Counts()
  for nodes, count in counts {
    var reached = Map<Size, List<Size>>()
    for at in nodes {
      children = tree[at].children.get(axis) else continue
      for value, child in children { reached.get_or_insert(value, []).push(child) }
    }

    waiting = nodes.filter(at => tree[at].last_axis > axis)
    if reached.size < width {
      longer.get_or_insert(waiting, 0) += count * (width - reached.size)
    }

    for _, children in reached {
      if children.any(at => tree[at].is_excluded) { continue }
      longer.get_or_insert((copy waiting) + children, 0) += count
    }
  }

  longer
}
