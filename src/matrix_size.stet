// Counts a matrix's combinations without building them, since even those that come before a limit
// can take minutes and gigabytes.
import ./source { Exclude }

// The exclusions make a tree, with a node for each way in which one begins. The root comes first.
type Tree = List<Node>

// Axes and values are given by their positions.
data Node {
  is_excluded: Bool = false,                     // An exclusion ends here.
  last_axis: Int = -1,                           // No later axis leads on from here.
  children: Map<Size, Map<Size, Size>> = Map(),  // By axis, and then by value.
}

// How many of the combinations so far are waiting at each list of nodes. Those at the same nodes
// will meet the same exclusions, so nothing else about them matters.
type Counts = Map<List<Size>, Int>

// Returns whether adding each axis in turn to what the earlier ones and their exclusions left never
// gives more combinations than the limit.
pub fn stays_within(limit: Size, written: Map<Text, List<Text>>, excludes: [Exclude]) -> Bool {
  axes = Map.of_pairs(written.map((name, values) => (name, Set.of(values))))
  tree = tree_of(excludes.filter_map(exclude => choices_of(exclude, axes)))
  named = Set.of(tree.flat_map(node => node.children.keys()))
  var counts = Counts.of_pairs([([0], 1)])
  for axis in 0..axes.size {
    width = axes.value_at(axis).size
    if width == 1 and not named.has(axis) { continue }
    if counts.values().sum() > limit / width { return false }
    counts = extended(counts, tree, axis, width)
  }

  true
}

// Returns its pairs of an axis and a value in order, or none if no combination can have them.
fn choices_of(exclude: Exclude, axes: Map<Text, Set<Text>>) -> List<(Size, Size)>? {
  var choices = List<(Size, Size)>()
  for name, value in exclude.choices {
    choices.push((try axes.position(name), try axes[name].position(value)))
  }

  choices.sorted()
}

fn tree_of(exclusions: [List<(Size, Size)>]) -> Tree {
  var tree: Tree = [Node {}]
  for choices in exclusions {
    var at: Size = 0
    for (axis, value) in choices {
      unused = tree.size
      tree[at].last_axis = max(tree[at].last_axis, axis)
      at = tree[at].children.get_or_insert(axis, Map()).get_or_insert(value, unused)
      if at == unused { tree.push(Node {}) }
    }

    tree[at].is_excluded = true
  }

  tree
}

// Adds an axis with this many values, and leaves out what's then excluded.
fn extended(counts: Counts, tree: Tree, axis: Size, width: Size) -> Counts {
  var longer = Counts()
  for nodes, count in counts {
    var reached = Map<Size, List<Size>>()
    for at in nodes {
      children = tree[at].children.get(axis) else continue
      for value, child in children { reached.get_or_insert(value, []).push(child) }
    }

    waiting = nodes.filter(at => tree[at].last_axis > axis)
    if reached.size < width {
      longer.get_or_insert(waiting, 0) += count * (width - reached.size)
    }

    for _, children in reached {
      if children.any(at => tree[at].is_excluded) { continue }
      longer.get_or_insert((copy waiting) + children, 0) += count
    }
  }

  longer
}
