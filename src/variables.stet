// The values that a job's lines can refer to by name.
import ./words { Line }

pub type Variables = Map<Text, Text>

// The variable that holds the trigger's own name.
pub const trigger_variable = "trigger"

// A variable that only other triggers set is empty, as it is in a CI service.
pub fn value_of(values: Variables, name: Str) -> Text { values.get(name) else "" }

// Text with variables in it, such as dist/app-{tag}.tar.
pub type Phrase { pub readonly line: Int, pieces: List<Piece> }

type Piece = literal(Text) | variable(Text)

pub fn Phrase.parse(edit line: Line, what: Str) -> Phrase {
  text = line.value_with_braces(what)
  var pieces = List<Piece>()
  for index, part in text.split('{').list() {
    match part.split('}').list() {
      [literal] if index == 0 => pieces.push(:literal(literal))
      [name, literal] if index > 0 and not name.is_empty() => {
        pieces.push(:variable(name))
        pieces.push(:literal(literal))
      }
      else => fail line.mistake("the braces in `{text}` have to enclose a variable")
    }
  }

  Phrase { line: line.number, pieces }
}

pub fn Phrase.variable_names(self) -> List<Text> {
  @pieces.filter_map(piece => if piece is :variable(name) { name } else { none })
}

pub fn Phrase.fill(self, values: Variables) -> Text {
  var text = ""
  for piece in @pieces {
    match piece {
      :literal(literal) => text.add(literal)
      :variable(name) => text.add(value_of(values, name))
    }
  }

  text
}
