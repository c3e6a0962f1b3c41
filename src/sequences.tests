// Lists short sequences, for the tests that try every small case.

// Returns each way to put from one up to this many of the parts in a row.
pub fn rows(parts: [Text], most: Size) -> List<List<Text>> {
  if most == 0 { return [] }
  shorter = rows(parts, most - 1)
  parts.map(part => [part]) + shorter.flat_map(row => parts.map(part => row + [part]))
}

pub fn joined_rows(parts: [Text], most: Size, separator: Str = "") -> List<Text> {
  rows(parts, most).map(row => row.join(separator))
}

expect joined_rows(["a", "b"], 2, "/") == ["a", "b", "a/a", "a/b", "b/a", "b/b"]
