import random

test "a job's name, pasted into a reference, means that job and no other" {
  // These are all the values of up to two characters, from one of each kind that the format knows.
  characters = `aé #,=!()[]'"“”‘’`.chars.map(c => "{c}") + ["\u{a0}", "\u{200d}"]
  values = ([""] + characters)
    .flat_map(first => characters.map(second => first + second))
    .filter(value => not (value.has('"') and value.has('\'')))
  quoted = values.map(value => if value.has('"') { "'{value}'" } else { "\"{value}\"" })
  matrix = "trigger t\njob a\nmatrix x = '' {quoted.join(" ")}\nmatrix y = '' b\n"

  names = read(matrix).jobs.map(job => job.name)
  expect names.size == (values.size + 1) * 2

  loaded = read(matrix + "job b\nneeds {names.join(" ")}")
  expect loaded.jobs[names.size].needs == List.filled_by<Size>(names.size, job => job)
}

// One axis is only just too wide for what those before it leave.
test "a matrix is refused wherever it passes the limit, whatever comes after" (seed: u64) {
  var rng = random.new(seed)
  (rows, columns) = (20 + rng.below(30), 20 + rng.below(30))
  var lines: List<Text> = [axis_line("row", rows), axis_line("column", columns)]
  var excluded = Set<(Int, Int)>()
  for _ in 0..rng.below(100) { excluded.add((rng.below(rows), rng.below(columns))) }
  lines += excluded.map(((row, column)) => "exclude column={column} row={row}")
  lines.push(axis_line("wide", 250_000 / (rows * columns - excluded.size) + 1))
  lines += List.filled_by(rng.below(4), n => axis_line("more{n}", 1 + rng.below(9)))
  lines += List.filled_by(rng.below(20), n => "exclude wide={n}")

  expect read(
    "trigger t\njob small\njob a\nextends t\ntemplate t\n{lines.join("\n")}"
  ) fails Mistake {
    line: 3,
    message: "the matrix of a grows past the limit of 250,000 combinations",
  }
}

fn axis_line(name: Str, size: Size) -> Text {
  "matrix {name} = {List.filled_by(size, n => "{n}").join(" ")}"
}
