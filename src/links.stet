// Finds the jobs that a reference such as build[os={os}] stands for.
import ./platforms { Platform }
import ./source { Reference }
import ./variables { Scope, Variables }
import ./words { Mistake }

// The jobs that one block expands to, which are next to each other in the pipeline.
pub data Family { first: Size, platforms: List<Platform> }

// A reference, with its family's jobs grouped by their values on the axes that it names. Grouping
// them once saves a search of one large matrix for each platform of another.
pub type Link { reference: Reference, jobs_by_values: Map<List<Text>, List<Size>> }

pub fn Link.new(reference: Reference, family: Family) -> Link {
  var jobs_by_values = Map<List<Text>, List<Size>>()
  for offset, platform in family.platforms {
    values = reference.choices.map((axis, _) => {
      platform.get(axis) else fail Mistake {
        line: reference.line,
        message: "{reference.job} has no axis named {axis}",
      }
    })

    jobs_by_values.get_or_insert(values, []).push(family.first + offset)
  }

  Link { reference, jobs_by_values }
}

// Returns each job that the links lead to from this platform, once.
pub fn follow(links: [Link], from: Platform) -> List<Size> {
  Set.of(links.flat_map(link => link.targets(from))).keys()
}

const no_variables = Variables()

// Links are the same under every trigger.
fn scope_of(platform: Platform) -> Scope { Scope { axes: platform, trigger: no_variables } }

// A reference that matched nothing would quietly drop a wait or a test, so it's a mistake.
fn Link.targets(self, from: Platform) -> List<Size> {
  wanted = Map.of_pairs(@reference.choices.map((axis, value) => (axis, value.fill(scope_of(from)))))
  @jobs_by_values.get(wanted.values()) else fail Mistake {
    line: @reference.line,
    message: "there's no combination {platforms.job_name(@reference.job, wanted)}",
  }
}
