import ./sequences { joined_rows, rows }
import ./variables { Variables }
import ./words { Line }

// `{v}` stands for the value.
fn pattern(written: Str, value: Str = "") -> Pattern {
  variables = Variables.of_pairs([("v", value)])
  Pattern(Phrase.parse(written, Line(1, "")), Scope { axes: Variables(), trigger: variables })
}

test "a pattern overlaps what it matches, and what holds that or is held by it" {
  expect pattern("dist/*.whl").overlaps("dist/a.whl") and pattern("dist/*.whl").overlaps("dist")
  expect pattern("dist/*").overlaps("dist/a/b") and pattern("dist/*/app").overlaps("dist/notes.txt")
  expect not pattern("dist/*.whl").overlaps("dist/a/b.whl")
  expect not pattern("dist/*.whl").overlaps(each("dist/a.tar", "dis", "dist2", "."))
}

test "a wildcard never matches `.`, `..` or the root" {
  expect not pattern(each("*", "?", "??", ".*", "*/a")).overlaps(each(".", "..", "../a", "/", "/a"))
  expect not pattern("/*").overlaps("/") and not pattern("../*").overlaps(each("..", "../../a"))
  expect pattern("*").overlaps(each(".git", "..."))
}

test "a pattern is shown with its variables filled in and its steps resolved" {
  expect pattern(`./a//*/../{v}\?/`, `b/../*\`).text == `a/*\\?`
}

// Only a part that is `*` or `?` is a wildcard, so the part `{v}` stands for the value itself.
fn model_matches(parts: [Text], value: Str, step: Str) -> Bool {
  first = parts.first() else return step.is_empty()
  rest = parts[1..]
  after_one = step.chars.first().map(c => step[c.utf8_size()..])
  match first[..] {
    "*" => model_matches(rest, value, step)
      or (after_one is some(left) and model_matches(parts, value, left))
    "?" => after_one is some(left) and model_matches(rest, value, left)
    else => step.strip_prefix(first.replace(`{v}`, value)) is some(left)
      and model_matches(rest, value, left)
  }
}

test "within a step, only a `*` or a `?` that's written in the pattern is special" {
  value = each("", "*", "?", `\`, "[")
  steps = joined_rows(["a", "€", "*", "?", `\`, "["], 3)
  for parts in rows(["a", "*", "?", `\`, "[", `{v}`], 3) {
    read = pattern(parts.join(""), value)
    for step in steps {
      expect read.overlaps(step) == model_matches(parts, value, step)
    }
  }
}

fn paths(steps: [Text]) -> List<Text> {
  relative = joined_rows(steps, 3, "/")
  Set.of(relative.flat_map(path => [path, "/{path}"]).map(path => file_names.normalize(path)))
    .keys()
}

// Puts each of these steps in place of each step that has a wildcard and matches it.
fn could_match(written: Str, steps: [Text]) -> List<Text> {
  var found: List<List<Text>> = [[]]
  for wanted in written.split('/') {
    parts = wanted.chars.map(c => "{c}")
    choices: List<Text> = if wanted.has('*') or wanted.has('?') {
      steps.filter(step => model_matches(parts, "", step))
    } else {
      [wanted]
    }

    found = found.flat_map(row => choices.map(step => row + [step]))
  }

  found.map(row => row.join("/"))
}

test "a pattern overlaps a name exactly if something that it could match does" {
  named: List<Text> = ["a", "b", "ab", ".a"]
  names = paths(named + [".."])
  for written in paths(["a", "..", "*", "?", "a*", ".?"]) {
    read = pattern(written)
    files = could_match(written, named)
    for name in names {
      expect read.overlaps(name) == files.any(
        file => file == name or file_names.holds(file, name) or file_names.holds(name, file)
      )
    }
  }
}
