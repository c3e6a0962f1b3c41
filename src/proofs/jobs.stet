// Jobs are linked by position, before all of them exist. These lemmas show that each position holds
// the job that its family says it does.
part of jobs

spec fn end_of(order: [Text], families: Map<Text, Family>) -> Int {
  if order.last() is some(name) and families.get(name) is some(family) {
    family.first + family.platforms.size
  } else {
    0
  }
}

// Each family has its block's platforms, and begins where the one before it ends.
spec fn are_laid_out(families: Map<Text, Family>, order: [Text], blocks: Map<Text, Block>) -> Bool {
  every name, _ in families { order.has(name) } and every at, name in order {
    families.get(name) is some(family)
      and blocks.get(name) is some(block)
      and are_all_of(family.platforms, block)
      and family.first == end_of(order[..at], families)
  }
}

spec fn holds_family(jobs: [Job], name: Text, families: Map<Text, Family>) -> Bool {
  families.get(name) is some(family)
    and family.first + family.platforms.size <= jobs.size
    and every at in family.first..family.first + family.platforms.size { jobs[at].block == name }
}

spec fn is_placed(
  job: Job,
  at: Int,
  blocks: Map<Text, Block>,
  families: Map<Text, Family>,
) -> Bool {
  families.get(job.block) is some(family)
    and blocks.get(job.block) is some(block)
    and family.first <= at < family.first + family.platforms.size
    and identical(job.platform, family.platforms[at - family.first])
    and job.is_made_from(block, families)
}

spec fn Job.is_made_from(self, block: Block, families: Map<Text, Family>) -> Bool {
  opaque

  @has_lines_of(block)
    and are_targets(@needs, block.needs, @platform, families)
    and are_targets(@after, block.after, @platform, families)
    and are_targets(@tests, block.tests, @platform, families)
}

spec fn are_targets(
  targets: [Size],
  references: [Reference],
  from: Platform,
  families: Map<Text, Family>,
) -> Bool {
  opaque

  every at: Size {
    targets.has(at) == any reference in references { is_target(at, reference, from, families) }
  }
    and every reference in references {
      any at: Size { is_target(at, reference, from, families) }
    }
}

proof fn targets_are_meant(
  targets: [Size],
  references: [Reference],
  from: Platform,
  jobs: [Job],
  blocks: Map<Text, Block>,
  families: Map<Text, Family>,
) {
  require every name, _ in families { holds_family(jobs, name, families) }
  require every at, job in jobs { is_placed(job, at, blocks, families) }
  require are_targets(targets, references, from, families)
  claim are_meant_by(targets, references, from, jobs)

  prove every reference in references {
    every at: Size {
      is_target(at, reference, from, families)
        == (at < jobs.size and means(reference, from, jobs[at]))
    }
  }
}

proof fn placed_jobs_are_exact(jobs: [Job], blocks: Map<Text, Block>, families: Map<Text, Family>) {
  require every name, block in blocks {
    families.get(name) is some(family) and are_all_of(family.platforms, block)
  }

  require every name, _ in families { holds_family(jobs, name, families) }
  require every at, job in jobs { is_placed(job, at, blocks, families) }
  claim are_jobs_of(jobs, blocks)

  prove every name, family in families {
    every offset, platform in family.platforms {
      jobs[family.first + offset].block == name
        and identical(jobs[family.first + offset].platform, platform)
    }
  }

  prove every job in jobs {
    blocks.get(job.block) is some(block)
      and job.has_lines_of(block)
      and are_meant_by(job.needs, block.needs, job.platform, jobs)
      and are_meant_by(job.after, block.after, job.platform, jobs)
      and are_meant_by(job.tests, block.tests, job.platform, jobs)
  } by {
    spec block = blocks[job.block]
    targets_are_meant(job.needs, block.needs, job.platform, jobs, blocks, families)
    targets_are_meant(job.after, block.after, job.platform, jobs, blocks, families)
    targets_are_meant(job.tests, block.tests, job.platform, jobs, blocks, families)
  }
}
