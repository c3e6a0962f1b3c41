// Parses a pipeline file into its triggers, repository, templates and jobs, as they're written.
import ./conditions { Condition }
import ./file_names
import ./variables { Phrase, Variables, trigger_variable }
import ./words { Line, Mistake }

pub data Trigger { name: Text, variables: Variables }
pub data Parent { line: Int, name: Text }
pub data When { line: Int, condition: Condition }

pub data Axis { line: Int, name: Text, values: List<Text> }
pub data Exclude { line: Int, choices: Variables }

// A mention of another job, on all of its platforms that have the chosen values.
pub data Reference { line: Int, job: Text, choices: Map<Text, Phrase> }

// A job's or a template's heading, and the lines below it.
pub data Block {
  name: Text,
  line: Int,
  parents: List<Parent> = [],
  conditions: List<When> = [],
  axes: List<Axis> = [],
  excludes: List<Exclude> = [],
  needs: List<Reference> = [],
  after: List<Reference> = [],
  tests: List<Reference> = [],
  inputs: List<Phrase> = [],
  optional_inputs: List<Phrase> = [],
  outputs: List<Phrase> = [],
  modified: List<Phrase> = [],
}

pub data Source {
  triggers: Map<Text, Trigger> = Map(),
  repository: List<Text> = [],
  templates: Map<Text, Block> = Map(),
  jobs: Map<Text, Block> = Map(),
}

// The keywords of the lines that describe the block above them.
table Property | keyword: Str {
  extends      | "extends"
  when         | "when"
  matrix       | "matrix"
  exclude      | "exclude"
  needs        | "needs"
  after        | "after"
  tested_by    | "tested-by"
  input        | "input"
  optional     | "optional-input"
  output       | "output"
  modifies     | "modifies"
}

pub fn Source.sets_variable(self, name: Str) -> Bool {
  @triggers.any((_, trigger) => trigger.variables.has(name))
}

pub fn Block.has_axis(self, name: Str) -> Bool { @axes.any(axis => axis.name == name) }

// The heading that the next lines belong to.
type Heading = not_a_block | template(Text) | job(Text)

// The axes that have been read, each with the line of its block's heading.
type SeenAxes = Set<(Int, Text)>

pub fn parse(text: Str) -> Source {
  var source = Source {}, heading = Heading.not_a_block, seen = SeenAxes()
  for index, line_text in text.trim_prefix("\u{feff}").lines() {
    var line = Line(index + 1, line_text)
    if line.is_done() { continue }

    match line.name("a keyword")[..] {
      "trigger" => {
        source.add_trigger(edit line)
        heading = :not_a_block
      }
      "repository" => {
        source.repository += one_or_more(edit line, parse_checked_in)
        heading = :not_a_block
      }
      "template" => heading = :template(add_block(edit source.templates, edit line))
      "job" => heading = :job(add_block(edit source.jobs, edit line))
      keyword => {
        property = Property.all.first_where(known => known.keyword == keyword)
          else fail line.mistake("`{keyword}` isn't a keyword")
        edit block = source.block_under(heading)
          else fail line.mistake("`{keyword}` has to be under a job or a template")
        block.add_property(property, edit line, edit seen)
      }
    }

    line.expect_done()
  }

  // With no trigger nothing would be checked, and the pipeline would look clean.
  if source.triggers.is_empty() {
    also = if source.jobs.is_empty() { ", and no job" } else { "" }
    fail Mistake { line: 1, message: "no trigger is listed{also}" }
  }

  source
}

fn Source.add_trigger(edit self, edit line: Line) {
  name = line.name("the trigger's name")
  if @triggers.has(name) { fail line.mistake("there's already a trigger named {name}") }

  var variables = Variables()
  variables[trigger_variable] = name
  while not line.is_done() { add_setting(edit variables, edit line, parse_value) }
  @triggers[name] = Trigger { name, variables }
}

// Reads one name=value.
fn add_setting<T: Owned>(
  edit settings: Map<Text, T>,
  edit line: Line,
  parse_item: fn(edit Line) -> T fails Mistake,
) {
  name = line.name("name=value")
  if settings.has(name) { fail line.mistake("{name} already has a value") }
  line.expect_symbol("=")
  settings[name] = parse_item(edit line)
}

fn parse_value(edit line: Line) -> Text { line.value("a value") }

// Returns the new block's name.
fn add_block(edit blocks: Map<Text, Block>, edit line: Line) -> Text {
  name = line.name("a name")
  if blocks.get(name) is some(first) {
    fail line.mistake("{name} is already defined, on line {first.line}")
  }

  blocks[name] = Block { name, line: line.number }
  name
}

fn Source.block_under(self, heading: Heading) -> edit Block? {
  match heading {
    :not_a_block => none
    :template(name) => @templates.get(name)
    :job(name) => @jobs.get(name)
  }
}

fn Block.add_property(edit self, property: Property, edit line: Line, edit seen: SeenAxes) {
  match property {
    :extends => @parents += one_or_more(edit line, parse_parent)
    :when => @conditions.push(When { line: line.number, condition: conditions.parse(edit line) })
    :matrix => @add_axis(edit line, edit seen)
    :exclude => @excludes.push(parse_exclude(edit line))
    :needs => @needs += one_or_more(edit line, parse_reference)
    :after => @after += one_or_more(edit line, parse_reference)
    :tested_by => @tests += one_or_more(edit line, parse_reference)
    :input => @inputs += one_or_more(edit line, parse_input)
    :optional => @optional_inputs += one_or_more(edit line, parse_input)
    :output => @outputs += one_or_more(edit line, parse_written)
    :modifies => @modified += one_or_more(edit line, parse_written)
  }
}

fn Block.add_axis(edit self, edit line: Line, edit seen: SeenAxes) {
  name = line.name("the axis's name")
  if not seen.add((@line, name)) {
    fail line.mistake("{@name} already has an axis named {name}")
  }

  line.expect_symbol("=")
  @axes.push(Axis { line: line.number, name, values: one_or_more(edit line, parse_value) })
}

fn parse_exclude(edit line: Line) -> Exclude {
  var choices = Variables()
  loop {
    add_setting(edit choices, edit line, parse_value)
    if line.is_done() { return Exclude { line: line.number, choices } }
  }
}

// Reads items up to the end of the line.
fn one_or_more<T: Owned>(edit line: Line, parse_item: fn(edit Line) -> T fails Mistake) -> List<T> {
  var items: List<T> = [parse_item(edit line)]
  while not line.is_done() { items.push(parse_item(edit line)) }
  items
}

fn parse_parent(edit line: Line) -> Parent {
  Parent { line: line.number, name: line.name("a template's name") }
}

fn parse_reference(edit line: Line) -> Reference {
  job = line.name("a job's name")
  var choices = Map<Text, Phrase>()
  if line.eat_symbol("[") {
    add_setting(edit choices, edit line, parse_choice)
    while line.eat_symbol(",") { add_setting(edit choices, edit line, parse_choice) }
    line.expect_symbol("]")
  }

  Reference { line: line.number, job, choices }
}

fn parse_choice(edit line: Line) -> Phrase {
  value = line.value_with_braces("a value")
  Phrase.parse(value, line)
}

fn parse_input(edit line: Line) -> Phrase {
  name = line.value_with_braces("a file's name")
  if name.contains("**") {
    fail line.mistake("`{name}` has the wildcard `**`, so name the folder instead")
  }

  file_phrase(name, line)
}

// Reads the name of a file that a job makes or modifies.
fn parse_written(edit line: Line) -> Phrase {
  name = parse_exact_name(edit line)
  file_phrase(name, line)
}

fn file_phrase(name: Str, line: Line) -> Phrase {
  phrase = Phrase.parse(name, line)
  if phrase.variable_names().is_empty() { refuse_too_wide(name, line) }
  phrase
}

fn parse_checked_in(edit line: Line) -> Text {
  name = parse_exact_name(edit line)
  line.refuse_braces(name)
  refuse_too_wide(name, line)
  name
}

fn refuse_too_wide(name: Str, line: Line) {
  if file_names.is_too_wide(name) {
    fail line.mistake("`{words.as_written(name)}` {words.too_wide}")
  }
}

// Nothing says which files a wildcard stands for, so it could hide an overwrite.
fn parse_exact_name(edit line: Line) -> Text {
  name = line.value_with_braces("a file's name")
  if name.has('*') or name.has('?') {
    fail line.mistake("`{name}` has a wildcard, so name the files or their folder instead")
  }

  name
}
