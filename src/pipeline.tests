test "a job's name, pasted into a reference, means that job and no other" {
  // These are all the values of up to two characters, from one of each kind that the format knows.
  characters = `aé #,=!()[]'"“”‘’`.chars.map(c => "{c}") + ["\u{a0}", "\u{200d}"]
  values = ([""] + characters)
    .flat_map(first => characters.map(second => first + second))
    .filter(value => not (value.has('"') and value.has('\'')))
  quoted = values.map(value => if value.has('"') { "'{value}'" } else { "\"{value}\"" })
  matrix = "trigger t\njob a\nmatrix x = '' {quoted.join(" ")}\nmatrix y = '' b\n"

  names = read(matrix).jobs.map(job => job.name)
  expect names.size == (values.size + 1) * 2

  loaded = read(matrix + "job b\nneeds {names.join(" ")}")
  expect loaded.jobs[names.size].needs == List.filled_by<Size>(names.size, job => job)
}
