// The values that a job's lines can refer to by name.
import ./words { Line }

pub type Variables = Map<Text, Text>

// The variable that holds the trigger's own name.
pub const trigger_variable = "trigger"

// The variables of one job under one trigger.
pub data Scope { axes: read Variables, trigger: read Variables }

// A variable that only other triggers set is empty, as it is in a CI service.
pub fn Scope.value_of(self, name: Str) -> Text {
  claim if @axes.has(name) { result == @axes[name] }
  claim if not @axes.has(name) and @trigger.has(name) { result == @trigger[name] }
  claim if not @axes.has(name) and not @trigger.has(name) { result.is_empty() }

  @axes.get(name) else @trigger.get(name) else ""
}

// Text with variables in it, such as dist/app-{tag}.tar.
pub type Phrase { pub readonly line: Int, pieces: List<Piece> }

type Piece = literal(Text) | variable(Text)

// The text is a value that was read from this line.
pub fn Phrase.parse(text: Str, line: Line) -> Phrase {
  var pieces = List<Piece>()
  for index, part in text.split('{').list() {
    match part.split('}').list() {
      [literal] if index == 0 => pieces.push(:literal(literal))
      [name, literal] if index > 0 and not name.is_empty() => {
        pieces.push(:variable(name))
        pieces.push(:literal(literal))
      }
      else => fail line.mistake("the braces in `{text}` have to enclose a variable")
    }
  }

  Phrase { line: line.number, pieces }
}

pub fn Phrase.as_written(self) -> Text {
  @pieces
    .map(piece => match piece {
      :literal(literal) => literal
      :variable(name) => "\{{name}}"
    })
    .join("")
}

pub spec fn Phrase.mentions(self, name: Text) -> Bool {
  any piece in @pieces { piece is :variable(used) and used == name }
}

pub fn Phrase.variable_names(self) -> List<Text> {
  claim every name: Text { result.has(name) == @mentions(name) }

  @pieces.filter_map(piece => if piece is :variable(name) { name } else { none })
}

// Returns whether it uses one of the triggers' variables, and not just these axes.
pub fn Phrase.varies_by_trigger(self, axes: Variables) -> Bool {
  @pieces.any(piece => piece is :variable(name) and not axes.has(name))
}

// Returns whether it uses a trigger variable that's empty here. An empty axis doesn't count.
pub fn Phrase.has_empty_variable(self, scope: Scope) -> Bool {
  @pieces.any(
    piece => piece is :variable(name)
      and not scope.axes.has(name)
      and scope.value_of(name).is_empty()
  )
}

// A phrase that only uses axes reads the same under any two triggers.
pub proof fn reads_alike(phrase: Phrase, one: Scope, other: Scope) {
  require identical(one.axes, other.axes)
  claim phrase.varies_by_trigger(one.axes) or phrase.reads_as(one) == phrase.reads_as(other)
}

// One that comes from a variable's value doesn't count.
pub fn Phrase.has_wildcard(self) -> Bool {
  @pieces.any(piece => piece is :literal(literal) and (literal.has('*') or literal.has('?')))
}

pub spec fn Phrase.reads_as(self, scope: Scope) -> [u8] {
  @pieces.flat_map(piece => piece.reads_as(scope))
}

spec fn Piece.reads_as(self, scope: Scope) -> [u8] {
  match self {
    :literal(literal) => literal.bytes
    :variable(name) => scope.value_of(name).bytes
  }
}

pub fn Phrase.fill(self, scope: Scope) -> Text {
  claim result == @reads_as(scope)

  var text = ""
  for piece in @pieces {
    match piece {
      :literal(literal) => text.add(literal)
      :variable(name) => text.add(scope.value_of(name))
    }
  }

  text
}

// Escapes all that glob would treat as special, except for the wildcards written in the phrase.
pub fn Phrase.fill_for_glob(self, scope: Scope) -> Text {
  @pieces
    .map(piece => match piece {
      :literal(literal) => literal.replace(`\`, `\\`)
      :variable(name) =>
        scope.value_of(name).replace(`\`, `\\`).replace("*", `\*`).replace("?", `\?`)
    })
    .join("")
}
