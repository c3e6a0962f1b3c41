// Inputs with wildcards, such as dist/*.whl, and the names that they overlap.
import glob
import ./file_names { covers, is_named_step }
import ./variables { Phrase, Scope }

pub type Pattern {
  pub readonly text: Text,  // As a finding shows it, where a variable's `*` looks like any other.
  pub readonly stem: Text,  // All that it could match begins with this.
  steps: List<Text>,        // As glob reads them.
}

const stem_endings = ascii_set(`*?\`)

pub fn Pattern.new(phrase: Phrase, scope: Scope) -> Pattern {
  claim result.text == file_names.spelling(phrase.reads_as(scope))

  escaped = file_names.normalize(phrase.fill_for_glob(scope))
  Pattern {
    text: file_names.normalize(phrase.fill(scope)),
    stem: escaped.cut_in(stem_endings).0,
    steps: escaped.split('/').map(step => step),
  }
}

// Something that it could match is this name, holds it or is held by it.
pub spec fn Pattern.could_overlap(self, name: Text) -> Bool {
  (name.starts_with(@stem) or covers(name, @stem)) and @agrees_with(name.parts('/'))
}

// It matches this file, or a folder that holds it.
pub spec fn Pattern.reaches(self, file: Text) -> Bool {
  file.starts_with(@stem) and @steps.size <= file.parts('/').size and @agrees_with(file.parts('/'))
}

// They match for as many steps as both have. If one goes on, the other has to be able to hold it.
spec fn Pattern.agrees_with(self, steps: [[u8]]) -> Bool {
  shared = min(@steps.size, steps.size)
  every at in 0..shared { step_matches(@steps[at], steps[at]) }
    and (@steps.size == steps.size or any at in 0..shared { is_named_step(steps[at]) })
}

// A wildcard never matches `.`, `..` or the root.
spec fn step_matches(wanted: Text, step: [u8]) -> Bool {
  if is_named_step(step) { matched(wanted, step) is not none } else { wanted == step }
}

// The result is optional so that a claim can call this, though glob could run out of memory.
fn matched(wanted: Str, step: [u8]) -> [u8]? {
  if glob.matches_wildcard(wanted, step) { step } else { none }
}

pub fn Pattern.overlaps(self, name: Text) -> Bool {
  claim result == @could_overlap(name)

  if not name.starts_with(@stem) and not file_names.holds(name, @stem) { return false }
  steps = name.split('/').list()
  var can_hold = false
  for at, step in steps.first_items(@steps.size) {
    if step is "" | "." | ".." {
      if @steps[at] != step { return false }
    } else {
      if matched(@steps[at], step) is none { return false }
      can_hold = true
    }
  }

  can_hold or @steps.size == steps.size
}

pub proof fn overlaps_all_that_cover(pattern: Pattern, file: Text, name: Text) {
  require pattern.reaches(file), covers(name, file)
  claim pattern.could_overlap(name)

  if name != file {
    spec rest = file.bytes[name.size + 1..]
    prove file.bytes == name.bytes + ['/'] + rest
  }
}
