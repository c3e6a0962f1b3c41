// Helps a test to try some text at each place in a pipeline that's marked with an @.
import ./words { Mistake }

// A pipeline with its marks filled in, and the line that the text went on.
pub data Filled { text: Text, line: Int }

// Puts the text at one mark, counting from 1, and `elsewhere` at the others. No mark is number 0.
pub fn fill(marked: Str, mark: Int, text: Str, elsewhere: Str = "") -> Filled {
  var filled = Filled { text: "", line: 0 }
  for at, piece in marked.split('@').list() {
    if at > 0 and at == mark {
      filled.line = filled.text.count("\n") + 1
      filled.text.add(text)
    } else if at > 0 {
      filled.text.add(elsewhere)
    }

    filled.text.add(piece)
  }

  filled
}

// Returns a pipeline for each mark, which has the text there and nothing at the others.
pub fn fill_each(marked: Str, text: Str) -> List<Filled> {
  List.filled_by(marked.count("@"), at => fill(marked, at + 1, text))
}

pub fn mistake_in<T>(text: Str, read: fn(Str) -> T fails Mistake) -> Mistake? {
  _ = read(text) catch mistake { return mistake }
  none
}

test "the text goes at each mark in turn" {
  expect fill_each("@a\nb@", "!")
    == [Filled { text: "!a\nb", line: 1 }, Filled { text: "a\nb!", line: 2 }]
  expect fill("@a@", 0, "!", elsewhere: "-").text == "-a-"
}
