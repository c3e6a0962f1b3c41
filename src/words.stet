// Reads the names, values and punctuation on one line of a pipeline file.
import scan
import unicode

// Something in a pipeline file that stops it from being checked.
pub data Mistake { line: Int, message: Text }

// How a refusal ends, for a name such as `.`.
pub const too_wide = "could hold any file, so name the files or folders instead"

// What's left to read of one line.
pub type Line { pub readonly number: Int, input: scan.Scanner }

const name_bytes = ascii_set_where(c => c.is_letter() or c.is_digit() or c is '_' | '-' | '.')
const separators = ascii_set(" \t()[],=!")
const word_endings = ascii_set_where(c => separators.has(c) or c is '"' | '\'')
const quote_or_comment_starts = ascii_set("\"'#")

// An editor may show any of these as the end of a line. Taken for a blank or for part of a comment,
// one would hide the lines after it.
fn is_line_break(c: Char) -> Bool {
  c is '\r' | '\u{b}' | '\u{c}' | '\u{85}' | '\u{2028}' | '\u{2029}'
}

// Such a character looks like the end of a word, or like nothing, as a no-break space does.
fn is_invisible(c: Char) -> Bool { c.is_space() or unicode.is_default_ignorable(c) }

// Such a character looks like a quote, but doesn't hold a value together.
fn is_curly_quote(c: Char) -> Bool { c is '“' | '”' | '‘' | '’' }

pub fn Line.new(number: Int, text: Str) -> Line {
  if text.chars.any(is_line_break) {
    fail Mistake { line: number, message: "a line has to end with LF or CR LF" }
  }

  Line { number, input: scan.new(text, scan.Comments { line: "#" }) }
}

pub fn Line.mistake(self, message: Str) -> Mistake { Mistake { line: @number, message } }

// Says what should have come next, and what came instead.
pub fn Line.expected(edit self, what: Str) -> Mistake {
  if @is_done() { return @mistake("expected {what} at the end of the line") }
  @curly_quote_in(@input.rest.cut_in(quote_or_comment_starts).0)
    else @mistake("expected {what}, but found `{@input.rest.trim_end()}`")
}

fn Line.curly_quote_in(self, unquoted: Str) -> Mistake? {
  quote = try unquoted.chars.first_where(is_curly_quote)
  @mistake("{quote} is a curly quote, so it's only allowed inside straight quotes")
}

// Returns whether only blanks and a comment are left.
pub fn Line.is_done(edit self) -> Bool { @input.skip_to_token() is none }

pub fn Line.expect_done(edit self) {
  if not @is_done() { fail @expected("the end of the line") }
}

pub fn Line.eat_symbol(edit self, symbol: Str) -> Bool { @input.eat_token(symbol) }

pub fn Line.eat_keyword(edit self, keyword: Str) -> Bool {
  _ = @input.skip_to_token()
  after = @input.rest.strip_prefix(keyword) else return false
  (after.is_empty() or word_endings.has(after[0])) and @input.eat(keyword)
}

pub fn Line.expect_symbol(edit self, symbol: Str) {
  if not @eat_symbol(symbol) { fail @expected("`{symbol}`") }
}

// Reads a whole word. If it stopped at the first character that a name can't have, test-c# would be
// a name and a comment, and output:app a keyword and a file.
pub fn Line.name(edit self, what: Str) -> Text {
  name = @word(what)
  if not name.bytes.all(b => name_bytes.has(b)) {
    fail @mistake("expected {what}, but found `{name}`")
  }

  name
}

// Reads a value that stands for itself.
pub fn Line.value(edit self, what: Str) -> Text {
  value = @value_with_braces(what)
  @refuse_braces(value)
  value
}

// They'd look like a variable.
pub fn Line.refuse_braces(self, value: Str) {
  if value.has('{') or value.has('}') {
    fail @mistake("variables aren't filled in here: `{value}`")
  }
}

// Reads a word, or any text between single or double quotes.
pub fn Line.value_with_braces(edit self, what: Str) -> Text {
  value = if @input.skip_to_token() is some(quote) and quote is '"' | '\'' {
    @quoted(quote)
  } else {
    @word(what)
  }

  // A shell would join dist/"my app" into one value. Reading it as two would check the wrong files.
  if @input.peek_byte() is some(next) and next != '#' and not separators.has(next) {
    fail @mistake("quotes have to go around a whole value")
  }

  // Values are printed in reports, where such a character could hide or fake a line.
  if value.char_list().any(c => c.is_unsafe_to_print()) {
    fail @mistake("a value can't contain a control character")
  }

  value
}

// Returns a value as it has to be written in a file. No value that was read has both kinds of
// quote.
pub fn as_written(value: Str) -> Text {
  is_word = not value.is_empty()
    and value[0] != '#'
    and not value.bytes.any(b => word_endings.has(b))
    and not value.chars.any(c => is_invisible(c) or is_curly_quote(c))
  if is_word { value } else if value.has('"') { "'{value}'" } else { "\"{value}\"" }
}

fn Line.word(edit self, what: Str) -> Text {
  _ = @input.skip_to_token()
  word = @input.eat_until_one_of(word_endings)
  if word.is_empty() { fail @expected(what) }
  if @curly_quote_in(word) is some(mistake) { fail mistake }
  if word.chars.first_where(is_invisible) is some(hidden) {
    fail @mistake(
      "U+{Int(hidden).hex(4).upper_ascii()} can't be seen, so it's only allowed in quotes"
    )
  }

  word
}

fn Line.quoted(edit self, quote: Ascii) -> Text {
  _ = @input.next()
  text: Text = @input.eat_until(quote)
  if @input.next() is none { fail @mistake("a quote isn't closed") }
  text
}

test "a value ends at a blank or at punctuation, unless it's quoted" {
  var line = Line(1, `refs/heads/c# "a (b)" 'say "hi"' "" x=1 # a comment`)
  for expected in ["refs/heads/c#", "a (b)", `say "hi"`, "", "x"] {
    expect line.value("a value") == expected
  }

  expect line.eat_symbol("=") and line.name("a name") == "1" and line.is_done()
}

test "punctuation or a comment can follow a quote" {
  var line = Line(1, `"a","b"# a comment`)
  expect line.value("a value") == "a" and line.eat_symbol(",")
  expect line.value("a value") == "b" and line.is_done()
}

test "a bad value is refused" {
  (text, message) = each(
    ("", "expected a value at the end of the line"),
    (", b ", "expected a value, but found `, b`"),
    (`"open`, "a quote isn't closed"),
    (`dist/"my app"`, "quotes have to go around a whole value"),
    (`"my app".tar`, "quotes have to go around a whole value"),
    (`"a"'b'`, "quotes have to go around a whole value"),
    ("ann's bob's", "quotes have to go around a whole value"),
    (`v{tag}`, "variables aren't filled in here: `v\{tag}`"),
    ("'a\tb'", "a value can't contain a control character"),
  )

  var line = Line(7, text)
  expect line.value("a value") fails Mistake { line: 7, message }
}
