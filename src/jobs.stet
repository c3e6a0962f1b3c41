// Expands the blocks of a pipeline file into the jobs that can run, and links them together.
part proofs/jobs

import ./block_order
import ./conditions { Condition, is_met }
import ./links { Axes, Family, chooses, is_target }
import ./platforms { Platform, are_all_of, runs_on }
import ./source { Block, Reference, Trigger }
import ./variables { Phrase, Scope }

// A job on one of its platforms. Jobs refer to each other by their positions in the pipeline.
pub data Job {
  name: Text,
  block: Text,  // The name on its heading, without its platform.
  line: Int,
  platform: Platform,
  conditions: List<Condition>,
  needs: List<Size>,
  after: List<Size>,
  tests: List<Size>,
  inputs: List<Phrase>,
  optional_inputs: List<Phrase>,
  outputs: List<Phrase>,
  modified: List<Phrase>,

  // The names that its outputs with a trigger variable have, under the triggers that don't skip it.
  varying_outputs: List<Text> = [],
}

pub fn Job.scope(self, trigger: Trigger) -> Scope {
  claim identical(result.axes, @platform) and identical(result.trigger, trigger.variables)

  Scope { axes: @platform, trigger: trigger.variables }
}

pub spec fn Job.is_selected_by(self, trigger: Trigger) -> Bool {
  every condition in @conditions { is_met(condition, @scope(trigger)) }
}

pub fn Job.is_selected(self, scope: Scope) -> Bool {
  @conditions.all(condition => condition.holds(scope))
}

// There's one job for each block on each platform that it runs on, with the lines of that block.
pub spec fn are_jobs_of(jobs: [Job], blocks: Map<Text, Block>) -> Bool {
  every name, block in blocks {
    every platform: Platform {
      if runs_on(block, platform) {
        any job in jobs { job.block == name and job.platform == platform }
      }
    }
  }
    and every i in 0..jobs.size {
      every j in 0..i {
        jobs[i].block != jobs[j].block or jobs[i].platform != jobs[j].platform
      }
    }
    and every job in jobs {
      blocks.get(job.block) is some(block)
        and runs_on(block, job.platform)
        and job.has_lines_of(block)
        and are_meant_by(job.needs, block.needs, job.platform, jobs)
        and are_meant_by(job.after, block.after, job.platform, jobs)
        and are_meant_by(job.tests, block.tests, job.platform, jobs)
    }
}

spec fn Job.has_lines_of(self, block: Block) -> Bool {
  @line == block.line
    and identical(@conditions, block.conditions.map(when => when.condition))
    and identical(@inputs, block.inputs)
    and identical(@optional_inputs, block.optional_inputs)
    and identical(@outputs, block.outputs)
    and identical(@modified, block.modified)
}

// The targets are all the jobs that the references mean, and each reference means at least one.
spec fn are_meant_by(
  targets: [Size],
  references: [Reference],
  from: Platform,
  jobs: [Job],
) -> Bool {
  every at: Size {
    targets.has(at)
      == (at < jobs.size and any reference in references { means(reference, from, jobs[at]) })
  }
    and every reference in references {
      any job in jobs { means(reference, from, job) }
    }
}

spec fn means(reference: Reference, from: Platform, job: Job) -> Bool {
  job.block == reference.job and chooses(reference, from, job.platform)
}

// Each job comes after those that it waits for.
pub fn expand_all(blocks: Map<Text, Block>) -> List<Job> {
  claim if succeeds { are_jobs_of(result, blocks) }

  order = block_order.sort(blocks, "jobs wait for each other", awaited_names)

  // A deployment can name a test that comes after it, so every job gets its position first.
  families = lay_out(order, blocks)

  var jobs = List<Job>()
  for done, name in order {
    invariant jobs.size == end_of(order[..done], families)
    invariant every earlier in order[..done] { holds_family(jobs, earlier, families) }

    // Each job lands at the position that the links to it were given.
    invariant every at, job in jobs { is_placed(job, at, blocks, families) }

    jobs += expand(name, blocks[name], families)
  }

  proof placed_jobs_are_exact(jobs, blocks, families)
  jobs
}

fn lay_out(order: [Text], blocks: Map<Text, Block>) -> Map<Text, Family> {
  proved require order.all_distinct(name => name)
  claim if succeeds { are_laid_out(result, order, blocks) }

  chosen_by = axes_by_job(blocks)
  var families = Map<Text, Family>(), count: Size = 0
  for done, name in order {
    invariant are_laid_out(families, order[..done], blocks)
    invariant count == end_of(order[..done], families)

    family = Family(count, platforms.of(blocks[name]), chosen_by.get(name) else [])
    count += family.platforms.size
    families[name] = family
  }

  families
}

// Returns the axes of each reference, under the name of the job that it refers to.
fn axes_by_job(blocks: Map<Text, Block>) -> Map<Text, List<Axes>> {
  var found = Map<Text, List<Axes>>()
  for _, block in blocks {
    for reference in block.needs + block.after + block.tests {
      found.get_or_insert(reference.job, []).push(links.axes_of(reference))
    }
  }

  found
}

fn expand(name: Text, block: Block, families: Map<Text, Family>) -> List<Job> {
  claim if succeeds {
    families.get(name) is some(family)
      and result.size == family.platforms.size
      and every at, job in result {
        job.block == name
          and identical(job.platform, family.platforms[at])
          and job.is_made_from(block, families)
      }
  }

  var jobs = List<Job>()
  for done, platform in families[name].platforms {
    invariant jobs.size == done

    job = Job {
      name: platforms.job_name(name, platform),
      block: name,
      line: block.line,
      platform,
      conditions: block.conditions.map(when => when.condition),
      needs: links.follow(block.needs, platform, families),
      after: links.follow(block.after, platform, families),
      tests: links.follow(block.tests, platform, families),
      inputs: block.inputs,
      optional_inputs: block.optional_inputs,
      outputs: block.outputs,
      modified: block.modified,
    }

    jobs.push(job)
  }

  jobs
}

fn awaited_names(block: Block) -> List<Text> {
  (block.needs + block.after).map(reference => reference.job)
}
