// What a job reads, with its variables filled in and its steps resolved.
import ./file_names { covers, overlap }
import ./patterns { Pattern }

pub type Input =
  | plain(Text)
  | modified(Text)  // The job also rewrites it in place.
  | pattern(Pattern)
  | optional(Text)  // The job can do without it.
  | optional_pattern(Pattern)

pub spec fn is_required(input: Input) -> Bool { input is :plain(_) | :modified(_) | :pattern(_) }

pub fn Input.is_optional(self) -> Bool {
  claim result == not is_required(self)

  self is :optional(_) | :optional_pattern(_)
}

// Returns it as a finding shows it.
pub fn Input.name(self) -> Str {
  match self {
    :plain(name) | :modified(name) | :optional(name) => name
    :pattern(pattern) | :optional_pattern(pattern) => pattern.text
  }
}

// Each name that it overlaps begins with this, or holds it.
pub fn Input.stem(self) -> Str {
  match self {
    :plain(name) | :modified(name) | :optional(name) => name
    :pattern(pattern) | :optional_pattern(pattern) => pattern.stem
  }
}

pub spec fn overlaps(input: Input, other: Text) -> Bool {
  opaque

  match input {
    :plain(name) | :modified(name) | :optional(name) => overlap(name, other)
    :pattern(pattern) | :optional_pattern(pattern) => pattern.could_overlap(other)
  }
}

pub fn Input.overlaps(self, other: Text) -> Bool {
  claim result == overlaps(self, other)

  match self {
    :plain(name) | :modified(name) | :optional(name) =>
      name == other or file_names.holds(name, other) or file_names.holds(other, name)
    :pattern(pattern) | :optional_pattern(pattern) => pattern.overlaps(other)
  }
}

// A job that reads the input may read this file.
pub spec fn includes(input: Input, file: Text) -> Bool {
  match input {
    :plain(name) | :modified(name) | :optional(name) => covers(name, file)
    :pattern(pattern) | :optional_pattern(pattern) => pattern.reaches(file)
  }
}

// An input and a name can't have a file in common unless they overlap.
pub proof fn sharing_means_overlap(input: Input, name: Text, file: Text) {
  require includes(input, file), covers(name, file)
  claim overlaps(input, name)

  if input is :pattern(pattern) | :optional_pattern(pattern) {
    patterns.overlaps_all_that_cover(pattern, file, name)
  }
}
