import unicode
import ./marks { mistake_in }

// Each @ ends a name or a keyword.
const marked_names = """
  trigger@ push@
  trigger@ release@ tag@=v1
  repository@ src
  template@ base@
    matrix@ os@ = linux mac
    exclude@ os@=mac
  job@ ship@
    extends@ base@ other@
    when@ not@ tag@ == v1 and@ tag@ matches@ v* or@ os@ != mac
    needs@ build@ build@[os@=linux] lint@
    after@ build@ lint@
    tested-by@ unit@ smoke@
    input@ app
    optional-input@ cache
    output@ archive
    modifies@ app
  """

// Puts the text at each mark in turn, and expects a mistake on that line.
fn expect_refused_at_each_mark(marked: Str, text: Str, saying: Str = "") {
  _ = parse(marked.replace("@", ""))
  for filled in marks.fill_each(marked, text) {
    mistake = mistake_in(filled.text, parse)
    expect mistake is some(it) and it.line == filled.line and it.message.contains(saying)
  }
}

test "a name or a keyword is refused if it has any character but those in README.md" {
  // These are all of ASCII's that are printable and neither in a name nor punctuation, and others.
  for stray in (`#$%&*+/:;<>?@\^{|}~é–` + "`\u{a0}\u{200b}").chars {
    for ending in ["", "x"] { expect_refused_at_each_mark(marked_names, "{stray}{ending}") }
  }
}

// Each @ is in a value that has no quotes, or at one of its ends.
const marked_values = """
  trigger release tag=@v@1@
  repository @src@ @docs/@index@
  job ship
    matrix os = @linux@ @mac@
    exclude os=@mac@
    when tag == @v1@ or tag matches @v*@
    needs build[os=@linux@]
    input @app@ @dist/@app@
    optional-input @cache@ @cache/@deps@
    output @archive@
    modifies @app@
  """

fn characters_with(property: Str) -> List<Char> {
  ranges = unicode.property_ranges(property) else panic("it's one of Unicode's properties")
  var found = List<Char>()
  for range in ranges.chunks(2) {
    for code in range[0]..=range[1] {
      found.push(Char.of(u32(code)) else panic("it's a character"))
    }
  }

  found
}

test "outside quotes, a value is refused if it has a character that can't be seen" {
  // Without this blank, a CR at the last mark on a line would be part of a CR LF, which is allowed.
  marked = marked_values.replace("\n", " \n")
  for hidden in characters_with("White_Space") + characters_with("Default_Ignorable_Code_Point") {
    if hidden is not ' ' | '\t' | '\n' { expect_refused_at_each_mark(marked, "{hidden}") }
  }
}

test "a character that Unicode calls neither a space nor ignorable is accepted, however it looks" {
  filler = each("\u{2800}", "\u{fff9}", "\u{fffa}", "\u{fffb}")
  expect mistake_in(marked_values.replace("@", filler), parse) is none
}

// Each @ is in a name that has to be exact.
const marked_exact_names = """
  trigger release tag=v1
  repository @src@/@ "@read @me@" a@/../b
  template unused
    output @log@
    modifies @app@
  template base
    output @dist@/@app@.tar@ @\{tag}@-@\{tag}@
  job ship
    extends base
    output notes "@my @app@" '@dist/@' a@/../b c#@
    output @\{tag}
    modifies @dist@/@\{tag}@ "@my @app@" a@/../b
  """

test "a wildcard is refused wherever it is in a name that isn't an input" {
  expect_refused_at_each_mark(marked_exact_names, each("*", "?", "**"), saying: "wildcard")
}

test "a curly quote is refused as a quote, wherever it is outside straight quotes and comments" {
  unmarked = each(marked_names, marked_values, "trigger t\njob a\nwhen (a == b)\nneeds a[b=c, d=e]")
    .replace("@", "")
  marked = "\n{unmarked}".chars.map(c => if c == '\n' { "\n @" } else { "{c}@" }).join("")
  expect_refused_at_each_mark(marked, each("“", "”", "‘", "’"), saying: "quote")
}

test "a curly quote is refused beside straight quotes, and before a comment" {
  marked = "trigger t\njob a @# b\noutput @'a'@ @\"b\"@ c#@ @# d"
  expect_refused_at_each_mark(marked, each("“", "”", "‘", "’"), saying: "quote")
}

test "`**` is refused wherever it is in an input's name" {
  marked =
    "trigger t\ntemplate unused\ninput @log@\njob a\ninput notes @dist@/@*@.whl '@my @app@' a@/../b"
  keyword = each("input", "optional-input")
  expect_refused_at_each_mark(marked.replace("input", keyword), "**", saying: "wildcard")
}

// Each @ is a place for one more name.
const marked_file_lines = """
  trigger t
  repository @ src @
  template unused
    input @ src @
    optional-input @ cache @
    output @ log @
    modifies @ app @
  job off
    when trigger != t
    input @ *.c @
    optional-input @ *.o @
    output @ dist-\{trigger} @
    modifies @ app @
  """

test "a name that's only `.`, `/` or `..` steps is refused on any line, even one that's never used" {
  name =
    each(".", "./", "''", "/", "//", "/..", "/a/..", "..", "../../", "src/..", "a/../..", "*/..")
  expect_refused_at_each_mark(marked_file_lines, name, saying: "instead")
}

test "a name is accepted on any line if it has a step of its own" {
  name = each("./src", "../cache", "/opt/sdk", "...", "' '", "a/b/..", "../a/../b")
  expect mistake_in(marked_file_lines.replace("@", name), parse) is none
}
