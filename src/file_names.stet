// Gives each file one spelling, so that ./dist//app and dist/app are seen to be the same.

pub fn normalize(name: Str) -> Text {
  is_absolute = name.starts_with("/")
  var parts = List<Str>()
  for part in name.split('/') {
    if part == ".." and parts.last() is some(folder) and folder != ".." {
      _ = parts.pop()
    } else if part == ".." and is_absolute {
      continue  // The root is its own parent.
    } else if part != "" and part != "." {
      parts.push(part)
    }
  }

  path = parts.join("/")
  if is_absolute { "/{path}" } else if path.is_empty() { "." } else { path }
}
