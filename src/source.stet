// Parses a pipeline file into its triggers and jobs, as they're written.
import ./words { Line, Mistake }

// The variable that holds the trigger's own name.
pub const trigger_variable = "trigger"

pub data Trigger { name: Text, variables: Map<Text, Text> }

// A job's heading, and the lines below it.
pub data Block { name: Text, line: Int }

pub data Source { triggers: Map<Text, Trigger> = Map(), jobs: Map<Text, Block> = Map() }

pub fn parse(text: Str) -> Source {
  var source = Source {}
  for index, line_text in text.trim_prefix("\u{feff}").lines() {
    var line = Line(index + 1, line_text)
    if line.is_done() { continue }

    match line.name("a keyword")[..] {
      "trigger" => source.add_trigger(edit line)
      "job" => add_block(edit source.jobs, edit line)
      keyword => fail line.mistake("`{keyword}` isn't a keyword")
    }

    line.expect_done()
  }

  // With no trigger nothing would be checked, and the pipeline would look clean.
  if source.triggers.is_empty() { fail Mistake { line: 1, message: "no trigger is listed" } }
  source
}

fn Source.add_trigger(edit self, edit line: Line) {
  name = line.name("the trigger's name")
  if @triggers.has(name) { fail line.mistake("there's already a trigger named {name}") }

  var variables = Map<Text, Text>()
  variables[trigger_variable] = name
  while not line.is_done() {
    variable = line.name("a variable, as in branch=main")
    if variables.has(variable) { fail line.mistake("{variable} already has a value") }
    line.expect_symbol("=")
    variables[variable] = line.value("a value")
  }

  @triggers[name] = Trigger { name, variables }
}

fn add_block(edit blocks: Map<Text, Block>, edit line: Line) {
  name = line.name("a name")
  if blocks.get(name) is some(first) {
    fail line.mistake("{name} is already defined, on line {first.line}")
  }

  blocks[name] = Block { name, line: line.number }
}
