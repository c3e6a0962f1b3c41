// What a job reads, with its variables filled in and its steps resolved.
import ./file_names { covers, overlap }
import ./patterns { Pattern }

// What an input refers to.
pub type Target = name(Text) | pattern(Pattern)

pub type Usage =
  | required
  | modified  // The job requires it, and also rewrites it in place.
  | optional  // The job can do without it.

pub data Input {
  target: Target,
  usage: Usage,

  // One of the lines that require it spells it with a trigger variable that's empty here.
  has_empty_variable: Bool = false,
}

pub spec fn is_required(input: Input) -> Bool { input.usage is :required | :modified }

// It's a required input that isn't a pattern, so one job could make all of it.
pub spec fn is_required_name(input: Input) -> Bool {
  is_required(input) and input.target is :name(_)
}

pub fn Input.is_required_name(self) -> Bool {
  claim result == is_required_name(self)

  @usage != :optional and @target is :name(_)
}

pub fn Input.modified_name(self) -> Str? {
  if @usage == :modified and @target is :name(name) { name } else { none }
}

// Returns it as a finding shows it.
pub fn Target.text(self) -> Str {
  match self {
    :name(name) => name
    :pattern(pattern) => pattern.text
  }
}

// Each name that it overlaps begins with this, or holds it.
pub fn Target.stem(self) -> Str {
  match self {
    :name(name) => name
    :pattern(pattern) => pattern.stem
  }
}

pub spec fn overlaps(target: Target, other: Text) -> Bool {
  opaque

  match target {
    :name(name) => overlap(name, other)
    :pattern(pattern) => pattern.could_overlap(other)
  }
}

pub fn Target.overlaps(self, other: Text) -> Bool {
  claim result == overlaps(self, other)

  match self {
    :name(name) => name == other or file_names.holds(name, other) or file_names.holds(other, name)
    :pattern(pattern) => pattern.overlaps(other)
  }
}

// A job that reads the target may read this file.
pub spec fn includes(target: Target, file: Text) -> Bool {
  match target {
    :name(name) => covers(name, file)
    :pattern(pattern) => pattern.reaches(file)
  }
}

// A target and a name can't have a file in common unless they overlap.
pub proof fn sharing_means_overlap(target: Target, name: Text, file: Text) {
  require includes(target, file), covers(name, file)
  claim overlaps(target, name)

  if target is :pattern(pattern) { patterns.overlaps_all_that_cover(pattern, file, name) }
}
