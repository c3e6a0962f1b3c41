# wirecheck

A release job can fail only on release day, because the job that makes its input runs only on ordinary branches. wirecheck finds such mistakes beforehand. You describe your build pipeline in a short file, and it works out which jobs run under each trigger and reports what would go wrong. It reads only its own format, and no CI service's YAML.

## Running it

This pipeline is in `examples/short.ci`:

    trigger push     branch=main
    trigger release  tag=v1.0

    job build
      when branch == main
      output dist/app

    job publish
      when tag matches v*
      after build
      input dist/app

Build the program, and check the pipeline:

    stet build
    tmp/main check examples/short.ci

It prints:

    examples/short.ci:8: on release: missing input: publish reads dist/app, which comes from build (skipped)
    checked 2 jobs under 2 triggers: 1 finding

The command `plan`, in place of `check`, lists the jobs that run under each trigger. A file named `-` is standard input. There's a longer pipeline, with templates and platforms, in `examples/release.ci`.

`check` exits with 0 if it finds nothing, and 1 if it finds something. Both commands exit with 2 if the pipeline can't be read or is refused, or the output can't be written.

## The pipeline file

`trigger NAME variable=value ...` lists one way in which the pipeline can start. `repository FILE ...` lists checked-in files or folders, and can't use variables. Both stand outside any block, any number of times. `job NAME` and `template NAME` each begin a block, which can have any number of these lines:

| Line | Meaning |
|-|-|
| `when CONDITION` | The job is *skipped* unless all of its conditions hold. |
| `needs JOB ...` | It waits for these jobs. If one doesn't run, this job is *blocked*, and doesn't run either. |
| `after JOB ...` | It waits for those of these jobs that run. |
| `tested-by JOB ...` | It's a deployment, and these are its tests. This doesn't make it wait. |
| `input FILE ...` | It requires these files, folders or patterns. |
| `optional-input FILE ...` | It reads these if they're there, and copes without them. |
| `modifies FILE ...` | It requires these files or folders, and rewrites them in place. That isn't making them. |
| `output FILE ...` | It makes these files or folders. Making a folder makes everything in it, but making `dist/app` doesn't make `dist`. |
| `matrix AXIS = VALUE ...` | It becomes one job for each combination of its axes' values, up to 250,000. |
| `exclude AXIS=VALUE ...` | The combinations that have all of these values are left out. |
| `extends TEMPLATE ...` | It has these templates' lines too, from left to right, before its own. A later `matrix` line replaces an earlier one for the same axis. |

**Names** have ASCII letters, digits, `_`, `-` and `.`. Put a value or a file's name in straight quotes if it has a space, a curly quote or any of `( ) [ ] , = ! ' "`. `#` begins a comment, except inside quotes or a word. Indentation is optional.

**Variables** are the job's axes, the triggers' variables, and `trigger`, which is the trigger's name. One that only other triggers set is empty. A file's name can use them, as in `app-{os}-{tag}`.

**A job's name** stands for all of its combinations. `build[os=linux]` chooses some, and `build[os={os}, arch={arch}]` chooses those that match this job's own.

**Conditions** compare a variable to a value by `==`, `!=` or `matches`, in whose patterns `*` is any text, `?` is any one character, and nothing else is special. Combine them with `not`, `and` and `or`, which bind in that order, and with parentheses.

**An input with a wildcard is a pattern,** such as `dist/*.whl`. Its `*` and `?` match within one step of a path, and never match `.`, `..` or the root. Write `input *` to read the whole workspace.

### What's refused

A pipeline is refused if it's malformed, has no trigger or no job, or has a circle of jobs or templates. It's also refused if it:
- uses an unknown job, template, variable or axis, or a combination that doesn't exist
- excludes an unknown axis or value, or all of a job's combinations
- compares `trigger` or an axis, by `==` or `!=`, to a value that no `trigger` or `matrix` line gives it
- has a condition that a CI service might read differently, with `*` or `?` after `==` or `!=`, or any of `[ ] ^ $ | \` after `matches`, unless it equals or matches a value that some line gives that variable
- has `**` in an input, or any wildcard on an `output`, `modifies` or `repository` line
- has a file's name that comes out as `.`, `/` or only `..` steps, since those could hold any file. A name with a variable is only judged where its job isn't skipped, so `output {tag}` is fine under `when tag != ""`.

## The findings

A job is *sure to finish first* if the other job waits for it, directly or through jobs that run. Two running jobs *race* if neither is sure to finish first. Two names *overlap* if they're equal or one holds the other, and a pattern overlaps a name if anything that it could match does.

**Waits on a skipped job.** The job is blocked.

**Missing input.** A running or blocked job requires something that may not be there. Its *suppliers* are the other jobs, running or not, with an output that overlaps it. A supplier is *in time* if it's sure to finish first, or for a blocked reader, if it runs at all.
- An ordinary name needs a supplier that makes all of it and is in time.
- A pattern, a modified name, or a name that overlaps the repository can be gathered from several jobs. With no supplier, it has to overlap the repository. Otherwise the repository doesn't count: some supplier has to be in time, and none may race with the reader.
- A part of a name never stands in for the whole. If any suppliers make all of a gathered name that isn't a pattern, one of those has to be in time too.
- A skipped job counts for the names that its outputs have under each trigger that doesn't skip it. It counts for their names under this trigger too, but one with an empty trigger variable only counts for an input that has one as well. So on a push, a skipped `output docs/{tag}` counts for `input docs/v1` and `input docs/{tag}/notes.md`, but not for `input docs/index.md`.
- An optional input is never missing. If the job also requires the same name, it counts once, as required.

**Competing producers.** Two running jobs make the same file, by its own name or through a folder. They compete even if one is sure to finish first, since the second replaces what the first made.

**Early deployment.** A running deployment has a test that doesn't run, or isn't sure to finish first.

**Unordered change.** A job reads or modifies something, and races with a job that modifies an overlapping name. An optional input also gets this finding if its reader races with a job that makes an overlapping name, since it could be read half written.

A job that's skipped under every trigger isn't checked. It gets a note, which isn't a finding.

## Failures that it can miss

- It compares names, and not real files. Links and disks that ignore case go unnoticed, and a name outside the workspace, such as `../*`, is taken never to lead back in.
- A folder is trusted to hold whatever is read from it. With `repository docs` or an earlier `output docs`, `input docs/typo.md` passes.
- A pattern needs only one supplier, so it tolerates a skipped platform. Any name might be a folder, so the maker of `dist/notes.txt` supplies `dist/*/app`.
- A regular expression without the refused marks goes unnoticed, though `v.*` doesn't match `v1`. So does a misspelled value for a trigger's variable.
- A variable that's misspelled on a `trigger` line goes unnoticed.
- A skipped job's `modifies` is never reported, so a release can ship a file that wasn't signed.
- A running job's `output dist/{tag}` is all of `dist` where `tag` is empty.
- A template's exclusion also applies to the job's own matrix, which only `plan` shows.

## What's proved, and what's only tested

The proofs start from the parsed file, and end at the findings and the code that `check` returns. They don't rule out a panic or running out of memory.

**These are proved:**
- A job has the lines of each template that it extends, once each and before its own, and no others.
- It's expanded exactly once for each combination that isn't excluded. Its `needs`, `after` and `tested-by` stand for exactly the combinations that they name.
- A pipeline is refused if it has no job. It's also refused if a job has an unknown job, variable, axis or combination, or an exclusion or a condition that's refused above, or a name such as `.` where it isn't skipped.
- A job is skipped exactly if one of its conditions doesn't hold. Its inputs and outputs, even if it's skipped, are those that the rules above give it.
- Each of the five findings is found exactly where its rule says, once. Each gets one line, which names the trigger. The result is 0 only if no trigger has a finding, and 1 only if one has.
- If nothing is found, then however long each job takes, no job is blocked, and each deployment starts with its tests finished. Each required input has a finished supplier, or else has none and overlaps the repository. No two jobs make the same file, and none makes or modifies a file while another reads or modifies it.
- An early deployment can really start before one of its tests has ended, and racing jobs can really run at the same time. A running job with a missing input can really start before it's supplied, or before a running supplier has ended. That doesn't prove that the file is absent, since a checked-in file is reported too if its only supplier is skipped.

Every run checks that sorting the jobs loses and repeats none, and puts each after those that it waits for.

**These are only tested:**
- Reading and parsing the file, printing, and turning the result or a refusal into the exit code are tested.
- So are all other refusals, including the one for a matrix's size, and that a pipeline with no mistake is accepted.
- So are which inputs are patterns, what each pattern in an input or a condition matches, when two inputs that print alike count as one, and which names have an empty variable. The proofs take those as given.
- So are the order of templates, that each combination has a name of its own, and the text of `plan` and of the notes.
- So are the findings' order and words, the jobs that they name, and that optional inputs change no plan and no other finding.

`src/rules/` has worked examples of each rule. Other tests compare plans, findings and refusals on random pipelines with a model that plays each run.

## Size

A chain of 100,000 jobs under three triggers takes about 2 seconds and 730 MB. Memory can grow with the square of the number of jobs.

A matrix is built one axis at a time, and an exclusion is applied as soon as all of its axes are in. **A job is refused if adding any axis would give more than 250,000 combinations,** so list early the axes that its exclusions name most. The limit is for each job, and one with 17 on/off axes takes about 1 GB. The refusal usually takes under a second.

These shapes are costly:

| Shape | Example | Cost |
|-|-|-|
| Hundreds of patterns over tens of thousands of checked-in names | 200 like `src/*/f{n}.c` over 50,000 names, under 10 triggers | 10 s |
| Thousands of patterns that are alike up to their first wildcard | 10,000 like `dist/*-{n}.whl` over as many outputs | 10 s |
| Stages of thousands of combinations that each need the whole stage before | Six stages of 3,000, under 10 triggers | 25 s |
| Tens of thousands of exclusions | 32,640 on a matrix of 256 by 256 | 10 s |
| A very long condition on a large matrix | 2,500 `or` terms on 5,000 combinations | 3.7 GB |
| Many findings that each involve many jobs | 20,000 jobs that all make one folder, and a file each in it | 2 s |
| Many triggers, with skipped jobs whose outputs vary | 1,000 jobs that run for 100 tags and are skipped on 100 branches | 2 s |
| Refusing a matrix whose later exclusions tell most combinations apart | 65,536 combinations, and 100 more axes that exclusions name | 1 s |

[NOTES.md](NOTES.md) has the rules that must always hold, and the finer points of the format and the findings.
