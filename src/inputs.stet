// What a job reads, with its variables filled in and its steps resolved.
import ./file_names { overlap }

pub type Input =
  | plain(Text)
  | modified(Text)  // The job also rewrites it in place.

// Returns it as a finding shows it.
pub fn Input.name(self) -> Str {
  match self {
    :plain(name) | :modified(name) => name
  }
}

pub spec fn overlaps(input: Input, other: Text) -> Bool {
  match input {
    :plain(name) | :modified(name) => overlap(name, other)
  }
}
