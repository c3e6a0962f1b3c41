// Finds the jobs that list a name which overlaps an input, without trying every name.
import ./inputs { Input, overlaps }
import ./listings { Listings }

pub type Index { pub readonly listings: Listings, sorted_names: List<Text> }
  claim @sorted_names.is_sorted()
  claim every name: Text {
    @listings.listing(name).is_empty() or @sorted_names.has(name)
  }

pub fn Index.new(take names: Listings) -> Index {
  claim identical(result.listings, old names)

  Index { sorted_names: names.names().sorted(), listings: names }
}

// Returns each job once, in order.
pub fn Index.of(self, input: Input) -> List<Size> {
  claim every job: Size {
    result.has(job) == any name: Text { @listings.listing(name).has(job) and overlaps(input, name) }
  }

  stem = input.stem()
  var jobs = List<Size>()
  for name in @listings.covering(stem) {
    if input.overlaps(name) { jobs.extend(@listings.listing(name)) }
  }

  for name in starting_with(stem, @sorted_names) {
    if name != stem and input.overlaps(name) { jobs.extend(@listings.listing(name)) }
  }

  jobs.sort()
  jobs.dedup()
  jobs
}

fn starting_with(start: Str, names: [Text]) -> [Text] {
  proved require names.is_sorted()
  claim every name: Text {
    result.has(name) == (names.has(name) and name.starts_with(start))
  }

  rest = names[names.partition_point(name => name < start)..]
  rest[..rest.partition_point(name => name.starts_with(start))]
}
