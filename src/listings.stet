// Finds the jobs that list each name, or a folder that holds it.
import bitset { BitSet }
import ./file_names { covers }

pub type Listings { by_name: Map<Text, List<Size>>, name_sizes: BitSet }
  claim every name, _ in @by_name { @name_sizes.has(name.size) }

pub fn Listings.new() -> Listings {
  claim every name: Text { result.listing(name).is_empty() }

  Listings { by_name: Map(), name_sizes: BitSet.new() }
}

pub fn Listings.add(edit self, lister: Size, names: [Str]) {
  claim every name: Text {
    every job: Size {
      @listing(name).has(job)
        == ((old self).listing(name).has(job) or (job == lister and names.has(name)))
    }
  }

  for done, listed in names {
    invariant every name: Text {
      every job: Size {
        @listing(name).has(job)
          == ((old self).listing(name).has(job) or (job == lister and names[..done].has(name)))
      }
    }

    @name_sizes.add(listed.size)
    @by_name.get_or_insert(listed, []).push(lister)
  }
}

// Returns the jobs that list this very name.
pub fn Listings.listing(self, name: Str) -> [Size] {
  if @by_name.get(name) is some(jobs) { jobs } else { [] }
}

// Returns the names that cover the file, leaving out most of those that no job lists.
pub fn Listings.covering(self, file: Str) -> List<Text> {
  claim every name in result { covers(name, file) }
  claim every name: Text {
    if covers(name, file) and not @listing(name).is_empty() { result.has(name) }
  }

  file_names.covering(file, @name_sizes)
}

// Returns the jobs that list the file or a folder that holds it, once each and in order.
pub fn Listings.of(self, file: Str) -> List<Size> {
  claim every job: Size {
    result.has(job) == any name: Text { @listing(name).has(job) and covers(name, file) }
  }

  var jobs = @covering(file).flat_map(name => @listing(name))
  jobs.sort()
  jobs.dedup()
  jobs
}

// Tests the same jobs as `of` returns, without gathering them first.
pub inline fn Listings.any_of(self, file: Str, is_wanted: fn(Size) -> Bool) -> Bool {
  @covering(file).any(name => @listing(name).any(is_wanted))
}

pub fn Listings.is_empty(self) -> Bool {
  claim every name: Text {
    if result { @listing(name).is_empty() }
  }

  @by_name.is_empty()
}

pub fn Listings.names(self) -> List<Text> {
  claim every name: Text { @listing(name).is_empty() or result.has(name) }
  claim result.all_distinct(name => name)

  @by_name.keys()
}
