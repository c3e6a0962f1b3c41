// The conditions on `when` lines, such as `event == tag or not branch matches wip/*`.
import glob
import ./variables { Scope }
import ./words { Line }

pub type Operator = equals | differs | matches
pub data Comparison { variable: Text, operator: Operator, value: Text }

pub type Condition =
  | compare(Comparison)
  | negated(Condition)
  | all_of(List<Condition>)
  | any_of(List<Condition>)

pub spec fn is_met(condition: Condition, scope: Scope) -> Bool {
  match condition {
    :compare(it) => match it.operator {
      :equals => scope.value_of(it.variable) == it.value
      :differs => scope.value_of(it.variable) != it.value
      :matches => glob.matches_wildcard(it.value, scope.value_of(it.variable))
    }
    :negated(inner) => not is_met(inner, scope)
    :all_of(parts) => every part in parts { is_met(part, scope) }
    :any_of(parts) => any part in parts { is_met(part, scope) }
  }
}

pub fn Condition.holds(self, scope: Scope) -> Bool {
  claim result == is_met(self, scope)

  match self {
    :compare(comparison) => comparison.holds(scope)
    :negated(inner) => not inner.holds(scope)
    :all_of(parts) => parts.all(part => part.holds(scope))
    :any_of(parts) => parts.any(part => part.holds(scope))
  }
}

fn Comparison.holds(self, scope: Scope) -> Bool {
  @fits(scope.value_of(@variable)) != (@operator == :differs)
}

// Returns whether its value is this one, or its pattern matches it.
pub fn Comparison.fits(self, actual: Str) -> Bool {
  if @operator == :matches { glob.matches_wildcard(@value, actual) } else { actual == @value }
}

// A CI service might take one of its characters for a wildcard, or for part of a regular
// expression.
pub spec fn has_foreign_mark(comparison: Comparison) -> Bool {
  any byte in comparison.value.bytes {
    match comparison.operator {
      :equals | :differs => byte is '*' | '?'
      :matches => byte is '[' | ']' | '^' | '$' | '|' | '\\'
    }
  }
}

const wildcards = ascii_set("*?")
const regex_marks = ascii_set(`[]^$|\`)

pub fn Comparison.has_foreign_mark(self) -> Bool {
  claim result == has_foreign_mark(self)

  marks = if @operator == :matches { regex_marks } else { wildcards }
  @value.bytes.any(byte => marks.has(byte))
}

// Returns its value or pattern, without the escapes that were added for glob.
pub fn Comparison.as_written(self) -> Text {
  if @operator == :matches { @value.replace(`\\`, `\`) } else { @value }
}

pub spec fn makes_comparison(condition: Condition, comparison: Comparison) -> Bool {
  match condition {
    :compare(it) => it == comparison
    :negated(inner) => makes_comparison(inner, comparison)
    :all_of(parts) | :any_of(parts) => any part in parts { makes_comparison(part, comparison) }
  }
}

pub fn Condition.comparisons(self) -> List<Comparison> {
  claim every comparison: Comparison {
    result.has(comparison) == makes_comparison(self, comparison)
  }

  match self {
    :compare(comparison) => [comparison]
    :negated(inner) => inner.comparisons()
    :all_of(parts) | :any_of(parts) => parts.flat_map(part => part.comparisons())
  }
}

// `not` binds tightest, then `and`, then `or`.
pub fn parse(edit line: Line) -> Condition {
  parse_alternatives(edit line) catch TooDeep(_) {
    fail line.mistake("the condition is nested too deeply")
  }
}

fn parse_alternatives(edit line: Line) -> Condition {
  var parts: List<Condition> = [parse_conjunction(edit line)]
  while line.eat_keyword("or") { parts.push(parse_conjunction(edit line)) }
  :any_of(parts)
}

fn parse_conjunction(edit line: Line) -> Condition {
  var parts: List<Condition> = [parse_term(edit line)]
  while line.eat_keyword("and") { parts.push(parse_term(edit line)) }
  :all_of(parts)
}

fn parse_term(edit line: Line) -> Condition {
  max_depth 500  // This only keeps the stack from overflowing.

  if line.eat_keyword("not") { return :negated(parse_term(edit line)) }
  if line.eat_symbol("(") {
    inner = parse_alternatives(edit line)
    line.expect_symbol(")")
    return inner
  }

  variable = line.name("a variable")
  operator = parse_operator(edit line)
  var value = line.value("a value")

  // To glob a backslash is an escape, but a pipeline file has none.
  if operator == :matches { value = value.replace(`\`, `\\`) }
  :compare(Comparison { variable, operator, value })
}

fn parse_operator(edit line: Line) -> Operator {
  if line.eat_symbol("==") { return :equals }
  if line.eat_symbol("!=") { return :differs }
  if line.eat_keyword("matches") { return :matches }
  fail line.expected("`==`, `!=` or `matches`")
}
