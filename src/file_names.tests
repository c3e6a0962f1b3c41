expect normalize("./dist//linux/../app/") == "dist/app"
expect normalize("a/../../../b") == "../../b"
expect normalize("//opt/./App") == "/opt/App"
expect normalize("./") == "."
expect normalize("/../opt/../../app") == "/app"

// Returns where a name leads, one step at a time, from a folder too deep for it to climb out of.
fn destination(name: Str) -> List<Str> {
  var folders: List<Str> = if name.starts_with("/") { [] } else { ["1", "2", "3", "4", "5", "6"] }
  for step in name.split('/') {
    match step {
      "" | "." => {}
      ".." => _ = folders.pop()
      else => folders.push(step)
    }
  }

  folders
}

test "short names are spelled alike exactly when they lead to the same file" {
  steps: List<Text> = ["a", "b", ".", "..", ""]
  var names = steps, spellings = Map<Text, Text>()
  for _ in 0..4 {
    names = steps + names.flat_map(name => steps.map(step => "{name}/{step}"))
  }

  for name in names {
    spelling = normalize(name)
    expect destination(spelling) == destination(name)
    expect spellings.get_or_insert(destination(name).join("/"), spelling) == spelling
  }
}
