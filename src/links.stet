// Finds the jobs that a reference such as build[os={os}] stands for.
import ./platforms { Platform }
import ./source { Reference }
import ./variables { Scope, Variables }
import ./words { Mistake }

// The names of the axes that a reference chooses by.
pub type Axes = List<Text>

// Jobs, by their values on some axes.
type Grouping = Map<List<Text>, List<Size>>

// The jobs that one block expands to, which are next to each other in the pipeline. All references
// that choose by the same axes share one grouping, so none has to search a large matrix.
pub type Family {
  pub readonly first: Size,
  pub readonly platforms: List<Platform>,
  groupings: Map<Axes, Grouping>,
}
  claim every axes, grouping in @groupings { are_grouped(grouping, axes, @first, @platforms) }

// Each job that has these axes is under its own values, and no group is empty.
spec fn are_grouped(grouping: Grouping, axes: Axes, first: Int, members: [Platform]) -> Bool {
  every _, jobs in grouping { not jobs.is_empty() } and every values: List<Text> {
    every job: Size {
      (grouping.get(values) is some(jobs) and jobs.has(job))
        == (first <= job < first + members.size and has_values(members[job - first], axes, values))
    }
  }
}

spec fn has_values(platform: Platform, axes: Axes, values: [Text]) -> Bool {
  values.size == axes.size and every at, axis in axes { platform.get(axis) == values[at] }
}

// They're sorted so that references share a grouping whatever order they're written in.
pub fn axes_of(reference: Reference) -> Axes {
  claim every axis: Text { result.has(axis) == reference.choices.has(axis) }

  reference.choices.keys().sorted()
}

// `chosen_by` has to have the axes of each reference that will be followed to this family.
pub fn Family.new(first: Size, take members: List<Platform>, chosen_by: [Axes]) -> Family {
  claim result.first == first and identical(result.platforms, old members)

  var groupings = Map<Axes, Grouping>()
  for axes in chosen_by {
    if not groupings.has(axes) { groupings[axes] = group_by_values(axes, first, members) }
  }

  Family { first, platforms: members, groupings }
}

fn group_by_values(axes: Axes, first: Size, members: [Platform]) -> Grouping {
  claim are_grouped(result, axes, first, members)

  var grouping = Grouping()
  for offset, platform in members {
    invariant are_grouped(grouping, axes, first, members[..offset])

    if values_on(axes, platform) is some(values) {
      grouping.get_or_insert(values, []).push(first + offset)
    }
  }

  grouping
}

// Returns none if the platform lacks one of the axes.
fn values_on(axes: Axes, platform: Platform) -> List<Text>? {
  claim every values: List<Text> { has_values(platform, axes, values) == (result == values) }

  if not axes.all(axis => platform.has(axis)) { return none }
  axes.map(axis => platform[axis])
}

// Seen from one platform, a reference chooses the platforms that have all of its values.
pub spec fn chooses(reference: Reference, from: Platform, platform: Platform) -> Bool {
  every axis, choice in reference.choices {
    platform.get(axis) is some(value)
      and value == choice.reads_as(Scope { axes: from, trigger: no_variables })
  }
}

// Links are the same under every trigger.
const no_variables = Variables()

spec fn Family.has_target(self, reference: Reference, from: Platform, job: Int) -> Bool {
  @first <= job < @first + @platforms.size and chooses(reference, from, @platforms[job - @first])
}

pub spec fn is_target(
  job: Int,
  reference: Reference,
  from: Platform,
  families: Map<Text, Family>,
) -> Bool {
  families.get(reference.job) is some(family) and family.has_target(reference, from, job)
}

// Returns each job that the references lead to from this platform, once.
pub fn follow(references: [Reference], from: Platform, families: Map<Text, Family>) -> List<Size> {
  claim succeeds == every reference in references {
    any job: Size { is_target(job, reference, from, families) }
  }

  claim if succeeds {
    every job: Size {
      result.has(job) == any reference in references { is_target(job, reference, from, families) }
    }
  }

  claim if succeeds { result.all_distinct(job => job) }

  var jobs = Set<Size>()
  for done, reference in references {
    invariant every job: Size {
      jobs.has(job) == any earlier in references[..done] { is_target(job, earlier, from, families) }
    }

    jobs.extend(families[reference.job].targets(reference, from))
  }

  jobs.keys()
}

// A reference that matched nothing would quietly drop a wait or a test, so it's a mistake.
fn Family.targets(self, reference: Reference, from: Platform) -> List<Size> {
  claim succeeds == any job: Size { @has_target(reference, from, job) }
  claim if succeeds {
    every job: Size { result.has(job) == @has_target(reference, from, job) }
  }

  scope = Scope { axes: from, trigger: no_variables }
  axes = axes_of(reference)
  wanted = axes.map(axis => reference.choices[axis].fill(scope))
  prove every platform in @platforms {
    has_values(platform, axes, wanted) == chooses(reference, from, platform)
  }

  grouping = @groupings.get(axes) else panic("Family.new was given every reference's axes")
  jobs = grouping.get(wanted)
    else fail Mistake { line: reference.line, message: @explain_no_match(reference, scope) }
  prove jobs.has(jobs[0]) and @has_target(reference, from, jobs[0])
  jobs
}

fn Family.explain_no_match(self, reference: Reference, scope: Scope) -> Text {
  for axis, _ in reference.choices {
    if not @platforms.any(platform => platform.has(axis)) {
      return "{reference.job} has no axis named {axis}"
    }
  }

  missing = Map.of_pairs(reference.choices.map((axis, choice) => (axis, choice.fill(scope))))
  "there's no combination {platforms.job_name(reference.job, missing)}"
}
