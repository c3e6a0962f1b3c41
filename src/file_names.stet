// Gives each file one spelling, so that ./dist//app and dist/app are seen to be the same, and
// says which folders hold it.
part proofs/file_names

import bitset { BitSet }

pub spec fn spelling(name: [u8]) -> [u8] {
  opaque

  is_absolute = name.starts_with("/")
  path = resolved(name.parts('/'), is_absolute).join("/")
  if is_absolute { "/".bytes + path } else if path.is_empty() { "." } else { path }
}

spec fn resolved(steps: [[u8]], is_absolute: Bool) -> [[u8]] {
  step = steps.last() else return []
  before = resolved(steps[..steps.size - 1], is_absolute)
  if step == "" or step == "." { return before }
  if step != ".." { return before + [step] }
  if before.last() is some(folder) and folder != ".." { return before[..before.size - 1] }
  if is_absolute { before } else { before + [step] }
}

pub fn normalize(name: Str) -> Text {
  claim result == spelling(name)

  is_absolute = name.starts_with("/")
  var parts = List<Str>()
  steps = name.split('/').list()
  for done, part in steps {
    invariant parts == resolved(steps[..done], is_absolute)

    if part == ".." and parts.last() is some(folder) and folder != ".." {
      _ = parts.pop()
    } else if part == ".." and is_absolute {
      continue  // The root is its own parent.
    } else if part != "" and part != "." {
      parts.push(part)
    }
  }

  path = parts.join("/")
  if is_absolute { "/{path}" } else if path.is_empty() { "." } else { path }
}

// The output is this file, or a folder that holds it at any depth. Both have been normalized.
pub spec fn covers(output: [u8], file: [u8]) -> Bool {
  output == file or (can_hold_files(output) and file.starts_with(output + "/".bytes))
}

// They're equal, or one holds the other.
pub spec fn overlap(one: [u8], other: [u8]) -> Bool { covers(one, other) or covers(other, one) }

// Whatever can be put in a folder of this name counts as a part of it.
pub spec fn covers_its_contents(name: [u8]) -> Bool {
  opaque

  every entry: List<u8> {
    if is_named_step(entry) and not entry.has('/') {
      covers(spelling(name), spelling(name + ['/'] + entry))
    }
  }
}

// Returns whether the name comes out as `.`, `/` or only `..` steps. A pipeline can't say what's in
// those, so it mustn't use them.
pub fn is_too_wide(name: Str) -> Bool {
  claim result == not covers_its_contents(name)

  proof only_named_folders_cover(name)

  // Nearly every name ends in a step of its own, and needn't be resolved.
  if name.bytes.last() is some(last) and last is not '.' | '/' {
    proof last_named_step_stays(name)
    return false
  }

  not has_named_step(normalize(name))
}

// A skipped job can still list a name that's too wide, and it supplies nothing by it.
spec fn can_hold_files(name: [u8]) -> Bool {
  any step in name.parts('/') { is_named_step(step) }
}

pub spec fn is_named_step(step: [u8]) -> Bool { step != "" and step != "." and step != ".." }

pub fn holds(folder: Str, file: Str) -> Bool {
  claim result == (covers(folder, file) and folder != file)

  file.starts_with(folder) and file.get(folder.size) == '/' and has_named_step(folder)
}

fn has_named_step(name: Str) -> Bool {
  claim result == can_hold_files(name)

  name.split('/').any(step => step is not "" | "." | "..")
}

// Returns the names that cover the file and have one of these sizes. To try every folder of a very
// deep name would cost the square of its length.
pub fn covering(file: Str, sizes: BitSet) -> List<Text> {
  claim every name: Text {
    result.has(name) == (sizes.has(name.size) and covers(name, file))
  }

  var names = List<Text>()
  for at, byte in file.bytes {
    invariant every name: Text {
      names.has(name) == (name.size < at and sizes.has(name.size) and covers(name, file))
    }

    if byte != '/' or not sizes.has(at) { continue }
    folder = file[..at]
    if has_named_step(folder) { names.push(folder) }
  }

  if sizes.has(file.size) { names.push(file) }
  names
}
