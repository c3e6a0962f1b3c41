import ./pipeline
import ./report { Report }
import ./sequences { joined_rows }

expect normalize("./dist//linux/../app/") == "dist/app"
expect normalize("a/../../../b") == "../../b"
expect normalize("//opt/./App") == "/opt/App"
expect normalize("./") == "."
expect normalize("/../opt/../../app") == "/app"

// Returns where a name leads, one step at a time, from a folder too deep for it to climb out of.
fn destination(name: Str) -> List<Str> {
  var folders: List<Str> = if name.starts_with("/") { [] } else { ["1", "2", "3", "4", "5", "6"] }
  for step in name.split('/') {
    match step {
      "" | "." => {}
      ".." => _ = folders.pop()
      else => folders.push(step)
    }
  }

  folders
}

const step_kinds: List<Text> = ["a", "b", ".", "..", ""]

test "short names are spelled alike exactly when they lead to the same file" {
  var spellings = Map<Text, Text>()
  for name in joined_rows(step_kinds, 5, "/") {
    spelling = normalize(name)
    expect destination(spelling) == destination(name)
    expect spellings.get_or_insert(destination(name).join("/"), spelling) == spelling
  }
}

fn leads_into(name: Str, folder: Str) -> Bool {
  steps = destination(folder)
  destination(name).first_items(steps.size) == steps
}

fn share_a_file(one: Str, two: Str) -> Bool { leads_into(one, two) or leads_into(two, one) }

fn is_called_clean(text: Str) -> Bool {
  loaded = pipeline.read(text) catch _ { return false }
  loaded.triggers.all((_, trigger) => Report(loaded, trigger).finding_lines("ci").is_empty())
}

// This knows nothing of the checker's rule for folders. It only follows each name to where it
// leads.
test "two jobs that race over a file are never called clean, however its name is spelled" {
  // Whatever is required is there at the start, so the race is all that can be wrong. ONE and TWO
  // stand for the names, and so do the variables.
  lines = each(
    "job one\noutput 'ONE'\njob two\noutput 'TWO'",
    "job one\noutput \{one}\njob two\noutput \{two}",
    "repository 'ONE'\njob one\ninput 'ONE'\njob two\noutput 'TWO'",
    "repository 'ONE' 'TWO'\njob one\ninput 'ONE'\njob two\nmodifies 'TWO'",
    "repository 'ONE' 'TWO'\njob one\nmodifies 'ONE'\njob two\nmodifies 'TWO'",
    "job fetch\noutput \{one}\njob one\nneeds fetch\ninput \{one}\njob two\noutput \{two}",
    "job fetch\noutput \{one} \{two}\njob one\nneeds fetch\ninput \{one}\njob two\nneeds fetch\nmodifies \{two}",
    "job one\noptional-input \{one}\njob two\noutput \{two}",
    "repository 'TWO'\njob one\noptional-input 'ONE'\njob two\nmodifies 'TWO'",
  )

  names = joined_rows(step_kinds, 3, "/")
  one = each(names)
  text = "trigger t one='ONE' two='TWO'\n{lines}".replace("ONE", one)
  clean = names.filter(two => is_called_clean(text.replace("TWO", two)))
  expect clean.filter(two => share_a_file(one, two)) == []

  // Any other pair is clean, unless one of them holds the workspace itself.
  expect clean == names.filter(
    two => not share_a_file(one, two) and not leads_into(".", one) and not leads_into(".", two)
  )
}
