// Gives each file one spelling, so that ./dist//app and dist/app are seen to be the same.

pub fn normalize(name: Str) -> Text {
  var parts = List<Str>()
  for part in name.split('/') {
    if part == ".." and parts.last() is some(folder) and folder != ".." {
      _ = parts.pop()
    } else if part != "" and part != "." {
      parts.push(part)
    }
  }

  path = parts.join("/")
  if name.starts_with("/") { "/{path}" } else if path.is_empty() { "." } else { path }
}

expect normalize("./dist//linux/../app/") == "dist/app"
expect normalize("a/../../../b") == "../../b"
expect normalize("//opt/./App") == "/opt/App"
expect normalize("./") == "."
