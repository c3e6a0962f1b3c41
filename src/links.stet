// Finds the jobs that a reference such as build[os={os}] stands for.
import ./platforms { Platform }
import ./source { Reference }
import ./variables { Scope, Variables }
import ./words { Mistake }

// The jobs that one block expands to, which are next to each other in the pipeline.
pub data Family { first: Size, platforms: List<Platform> }

// Seen from one platform, a reference chooses the platforms that have all of its values.
pub spec fn chooses(reference: Reference, from: Platform, platform: Platform) -> Bool {
  every axis, choice in reference.choices {
    platform.get(axis) is some(value)
      and value == choice.reads_as(Scope { axes: from, trigger: no_variables })
  }
}

// Links are the same under every trigger.
const no_variables = Variables()

pub spec fn Family.has_target(self, reference: Reference, from: Platform, job: Int) -> Bool {
  @first <= job < @first + @platforms.size and chooses(reference, from, @platforms[job - @first])
}

// A reference, with its family's jobs grouped by their values on the axes that it names. Grouping
// them once saves a search of one large matrix for each platform of another.
pub type Link {
  pub readonly reference: Reference,
  pub readonly family: read Family,
  jobs_by_values: Map<List<Text>, List<Size>>,
}
  claim are_grouped(@jobs_by_values, @reference, @family, @family.platforms.size)

// The family's first `count` jobs are each under their own values, and no group is empty.
spec fn are_grouped(
  groups: Map<List<Text>, List<Size>>,
  reference: Reference,
  family: Family,
  count: Int,
) -> Bool {
  count <= family.platforms.size
    and every _, jobs in groups { not jobs.is_empty() }
    and every values: List<Text> {
      every job: Size {
        (groups.get(values) is some(jobs) and jobs.has(job))
          == (family.first <= job < family.first + count
            and has_values(family.platforms[job - family.first], reference, values))
      }
    }
}

spec fn has_values(platform: Platform, reference: Reference, values: [Text]) -> Bool {
  values.size == reference.choices.size
    and every at, axis in reference.choices.keys() { platform.get(axis) == values[at] }
}

spec fn has_axes(platform: Platform, reference: Reference) -> Bool {
  every axis, _ in reference.choices { platform.has(axis) }
}

pub fn Link.new(reference: Reference, family: Family) -> Link {
  claim succeeds == every platform in family.platforms { has_axes(platform, reference) }
  claim if succeeds {
    identical(result.reference, reference) and identical(result.family, family)
  }

  var jobs_by_values = Map<List<Text>, List<Size>>()
  for offset, platform in family.platforms {
    invariant are_grouped(jobs_by_values, reference, family, offset)

    jobs_by_values.get_or_insert(values_on_axes(reference, platform), [])
      .push(family.first + offset)
  }

  Link { reference, family, jobs_by_values }
}

fn values_on_axes(reference: Reference, platform: Platform) -> List<Text> {
  claim succeeds == has_axes(platform, reference)
  claim if succeeds {
    every values: List<Text> {
      has_values(platform, reference, values) == (values == result)
    }
  }

  reference.choices.map((axis, _) => {
    platform.get(axis) else fail Mistake {
      line: reference.line,
      message: "{reference.job} has no axis named {axis}",
    }
  })
}

pub spec fn Link.leads_to(self, from: Platform, job: Int) -> Bool {
  @family.has_target(@reference, from, job)
}

// Returns each job that the links lead to from this platform, once.
pub fn follow(links: [Link], from: Platform) -> List<Size> {
  claim succeeds == every link in links {
    any job: Size { link.leads_to(from, job) }
  }

  claim if succeeds {
    every job: Size {
      result.has(job) == any link in links { link.leads_to(from, job) }
    }
  }

  claim if succeeds { result.all_distinct(job => job) }

  var jobs = Set<Size>()
  for done, link in links {
    invariant every job: Size {
      jobs.has(job) == any earlier in links[..done] { earlier.leads_to(from, job) }
    }

    jobs.extend(link.targets(from))
  }

  jobs.keys()
}

// A reference that matched nothing would quietly drop a wait or a test, so it's a mistake.
fn Link.targets(self, from: Platform) -> List<Size> {
  claim succeeds == any job: Size { @leads_to(from, job) }
  claim if succeeds {
    every job: Size { result.has(job) == @leads_to(from, job) }
  }

  scope = Scope { axes: from, trigger: no_variables }
  wanted = @reference.choices.map((_, choice) => choice.fill(scope))
  prove every platform in @family.platforms {
    has_values(platform, @reference, wanted) == chooses(@reference, from, platform)
  }

  jobs = @jobs_by_values.get(wanted) else {
    missing = Map.of_pairs(@reference.choices.map((axis, choice) => (axis, choice.fill(scope))))
    fail Mistake {
      line: @reference.line,
      message: "there's no combination {platforms.job_name(@reference.job, missing)}",
    }
  }

  jobs
}
