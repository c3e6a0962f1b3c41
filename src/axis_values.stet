// The values that `matrix` lines give to axes. A condition or an exclusion may only name these.
import ./source { Block, Source }

// Pairs of an axis's name and a value that a `matrix` line gives it.
pub type AxisValues = Set<(Text, Text)>

// Any `matrix` line in the file counts, so a shared template can mention a platform that only some
// of its jobs have.
pub fn in_file(written: Source) -> AxisValues {
  claim every pair: (Text, Text) {
    result.has(pair)
      == (any _, template in written.templates { gives(template, pair) }
        or any _, job in written.jobs { gives(job, pair) })
  }

  var known = AxisValues()
  for _, template in written.templates { add(edit known, template) }
  for _, job in written.jobs { add(edit known, job) }

  known
}

pub fn in_block(block: Block) -> AxisValues {
  claim every pair: (Text, Text) { result.has(pair) == gives(block, pair) }

  var known = AxisValues()
  add(edit known, block)
  known
}

pub spec fn gives(block: Block, pair: (Text, Text)) -> Bool {
  any axis in block.axes { axis.name == pair.0 and axis.values.has(pair.1) }
}

fn add(edit known: AxisValues, block: Block) {
  claim every pair: (Text, Text) {
    known.has(pair) == ((old known).has(pair) or gives(block, pair))
  }

  for axis in block.axes { known.extend(axis.values.map(value => (axis.name, value))) }
}
