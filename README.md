# wirecheck

Works out which jobs of a build pipeline run under each trigger, and reports jobs that wait on skipped jobs, missing inputs, competing producers, deployments that can start before their tests finish, and files that one job can change while another reads them.

    stet build
    tmp/main check examples/release.ci    # report what goes wrong under each trigger
    tmp/main plan examples/release.ci     # list the jobs that run under each trigger

The check prints:

    examples/release.ci:11: on nightly: competing producers: dist/app-linux-x64 is made by build[os=linux,arch=x64], fuzz
    examples/release.ci:28: on release: waits on a skipped job: announce needs manual (skipped)
    examples/release.ci:32: on release: missing input: publish reads dist/manual.pdf, which comes from manual (skipped)
    examples/release.ci:32: on release: early deployment: publish can start without test[os=windows,arch=x64] (not waited for)
    checked 10 jobs under 3 triggers: 4 findings

`check` exits with 0 if it finds nothing, and 1 if it finds something. Both commands exit with 2 if the pipeline can't be read or understood, or the output can't be written. A file named `-` is standard input.

## The pipeline file

    trigger push     branch=main
    trigger release  tag=v1.0

    template every-platform
      matrix os = linux windows

    job build
      extends every-platform
      output app-{os}

    job test
      extends every-platform
      needs build[os={os}]
      input app-{os}

    job publish
      when tag matches v*
      needs test
      tested-by test
      input app-linux app-windows

`trigger NAME variable=value ...` lists one way in which the pipeline can start. `repository NAME ...` lists checked-in files or folders, and can't use variables. Both stand on their own, any number of times. `job NAME` and `template NAME` each begin a block, which can have any number of these lines:

| Line | Meaning |
|-|-|
| `when CONDITION` | The job is *skipped* unless all of its conditions hold. |
| `needs JOB ...` | It waits for these jobs. If one doesn't run, this job is *blocked*: it's reported, and doesn't run either. |
| `after JOB ...` | It waits for those of these jobs that run. |
| `input FILE ...` | It reads these files, folders or patterns. Each has to come from a job that runs and that it waits for, directly or through other jobs that run, or else from the repository, as described below. |
| `optional-input FILE ...` | It reads these files, folders or patterns if they're there, and copes without them, as described below. |
| `output FILE ...` | It makes these files or folders. No other job that runs may make them too. |
| `modifies FILE ...` | It reads these files or folders, and rewrites them in place. That isn't making them, so it never supplies or competes. A name that's also its input counts once, as modified. |
| `tested-by JOB ...` | It's a deployment, and these tests have to run and finish first. This states the rule, and doesn't make it wait. |
| `matrix AXIS = VALUE ...` | It becomes one job for each combination of its axes' values, up to 250,000 (see [Size](#size)). |
| `exclude AXIS=VALUE ...` | The combinations that have all of these values are left out. |
| `extends TEMPLATE ...` | It has these templates' lines too, from left to right, before its own. A later `matrix` line replaces an earlier one for the same axis. |

- **Conditions** compare a variable to a value by `==`, `!=` or `matches`, in whose patterns `*` is any text, `?` is any one character, and nothing else is special. Combine them with `not`, `and`, `or` and parentheses. A job is refused if it compares one of its axes, by `==` or `!=`, to a value that no `matrix` line in the file gives to an axis of that name.
- **A condition that a CI service might read differently is refused:** one with `*` or `?` in a value after `==` or `!=`, as in `tag != v*`, or with any of `[ ] ^ $ | \` in a pattern, as in `tag matches "v[0-9]*"`. It's accepted if it equals or matches a value that some `trigger` or `matrix` line gives that variable, and those marks are then ordinary characters. Other patterns, and other values of triggers' variables, aren't checked. **So other regular expressions go unnoticed:** `v.*` doesn't match `v1`.
- **Variables** are the job's axes, the triggers' variables, and `trigger`, which is the trigger's name. One that only other triggers set is empty, as in `when tag == ""`. A file's name can use them, as in `app-{os}-{tag}`.
- **Any output may be a folder,** with or without a final slash, and its job then makes everything in it, at any depth. So `output dist` competes with another job's `output dist/app.tar`, and supplies `input dist/a/b`. A folder's producer is trusted to make whatever is read from it. Making `dist/app.tar` doesn't make `dist`.
- **A name or a pattern is refused if it's `.`, `/` or only `..` steps** once its steps are resolved, as `""`, `./`, `src/..` and `*/..` are. The file can't say what those hold, so name the files or folders instead. A name with a variable is refused if it comes out so for any combination, under any trigger that doesn't skip its job. So `output {tag}` is fine under `when tag != ""`.
- **To read the whole workspace, write `input *` or `optional-input *`.** Names outside it, such as `../cache` and `/opt/sdk`, are taken never to lead back in, so `input ../*` doesn't count as reading `src`.
- **An input with a wildcard is a pattern.** `*` is any text and `?` is one character. They match within one step, and never match `.`, `..` or the root. `**` is refused. So is any wildcard on an `output`, `modifies` or `repository` line, even in quotes, so name the files or their folder. From a variable's value, `*` and `?` are ordinary characters.
- **A job's name** stands for all of its combinations. `build[os=linux]` chooses some, and `build[os={os}, arch={arch}]` those that match this job's own. A combination is printed in the same form, with quotes where a file would need them.
- **Names** have ASCII letters, digits, `_`, `-` and `.`. Put a value or a file's name in quotes if it has a blank or any of `( ) [ ] , = ! ' "`. The curly quotes `“ ” ‘ ’` are refused outside straight quotes and comments. `#` begins a comment, except inside quotes or a word, so `c#` is a value and isn't a name. Indentation is optional.

## Files that are gathered, modified or checked in

    trigger push
    repository pyproject.toml src/

    job wheel
      matrix os = linux mac
      input pyproject.toml src/pkg
      output dist/pkg-{os}.whl

    job sign
      needs wheel
      modifies dist

    job publish
      needs sign
      input dist/*.whl

Two names *overlap* if they're equal or one holds the other. A pattern overlaps a name if anything that it could match does, so `dist/*.whl` overlaps `dist/a.whl` and `dist`, and `dist/*` overlaps `dist/a/b`. Two running jobs *race* if neither is sure to finish before the other starts.

**Beware that `dist/*/app` overlaps `dist/notes.txt`,** which might be a folder. The job that makes the notes then counts as a supplier of that pattern.

Unless they're optional, a pattern, a modified name, and an input that overlaps a repository name are checked against their *suppliers*: the other jobs, running or not, that count for an overlapping output. Any other required input has to be made whole by one job.

- With no supplier, it passes only if it overlaps a repository name.
- Otherwise the repository doesn't count. Some supplier has to be sure to finish first, and none may race with the reader. So a pattern tolerates a skipped platform, or a further supplier that waits for the reader.
- For a blocked reader, any running supplier is enough.

If it fails, it's a missing input. The finding lists the suppliers that race with the reader, or all of them if none does.

**A part of a name never stands in for the whole.** If other jobs, running or not, make all of a required name, by that name or through a folder, one of them has to be sure to finish first too. For a blocked reader, one has to run. Otherwise it's a missing input that lists those jobs, unless it has already failed above. This doesn't apply to patterns.

**A skipped job counts for the names that its outputs have under each trigger that doesn't skip it,** as well as for those under this one. So if `output docs/{branch}/api.html` is only made on `main`, then `input docs/main/api.html` is missing on a release, even with `repository docs`. Running and blocked jobs only count for their names under this trigger.

A skipped job's name under this trigger is left out if it uses a trigger variable that's empty here, unless the input uses such a variable too. So on a push, a skipped `output docs/{tag}` counts for `input docs/{tag}/notes.md` and `input docs/v1`, but not for `input docs/index.md`. It's enough that one of the reader's `input` or `modifies` lines spells the name so.

**The check can't tell whether a checked-in folder holds a file that no job lists.** With `repository docs`, `input docs/typo.md` passes.

A running job also gets a finding for each name or pattern that it reads or modifies, if it races with a job that modifies an overlapping name. If `publish` needed `wheel` in place of `sign`, the check would print:

    p.ci:13: on push: unordered change: publish reads dist/*.whl, which is modified by sign

## Files that a job can do without

    trigger push
    trigger nightly

    job warm
      when trigger == nightly
      output cache/

    job build
      after warm
      optional-input cache/deps

`optional-input` takes the same names as `input`, and has the same refusals. It makes no job wait. An optional input is never a missing input, so its maker can be absent, skipped or blocked, or can wait for the reader.

A name that the job also has on an `input` or `modifies` line, its own or a template's, is *required*, and counts once. Names are compared with their variables filled in and their steps resolved. One that only overlaps a required name stays optional.

An optional input can get an unordered change, which follows those for the job's other names. **It gets one too if it races with a job that makes an overlapping name,** since it could be read half written. Without `after warm`, the check would print:

    p.ci:8: on nightly: unordered change: build reads cache/deps, which is made by warm

## What's proved, and what's only tested

The proofs start from the parsed file, and end at the findings and the code that `check` returns. They don't rule out a panic or running out of memory.

**They're about names, and not real files.** Two names that still differ once their steps are resolved count as different files, even if a link, a disk that ignores case or a path outside the workspace makes them one. An input counts as supplied by the rules above, so nothing proves that a folder holds what's read from it, or that a pattern matches any file.

**Proved, from the parsed file to its jobs:**
- A job has all the lines of each template that it extends, directly or not, once each and before its own. It gets no others.
- It's expanded exactly once for each combination of its axes that isn't excluded, and for nothing else.
- Its `needs`, `after` and `tested-by` stand for exactly the jobs and combinations that they name.
- A pipeline is refused if it has no job, or if a job:
  - uses an unknown job, variable or axis
  - compares `trigger` or an axis, by `==` or `!=`, to a value that no `trigger` or `matrix` line gives it
  - has a condition with one of the marks above, whose value or pattern fits no value that its variable is given
  - refers to a combination that doesn't exist
  - excludes an unknown axis or value, or all of its combinations
  - reads, makes or modifies `.`, `/` or only `..` steps, under a trigger that doesn't skip it

**Proved, under each trigger:**
- A job is skipped exactly if one of its conditions doesn't hold.
- Its files are those that its lines name, with their steps resolved and this trigger's variables filled in, even if the job is skipped.
- A skipped job counts for just the names that the rules above give it.
- It requires just the names on its `input` and `modifies` lines, and none of those is optional too.
- These are all found, once each, and nothing else is:
  - a blocked job
  - a running job's output that another running job makes too, by its own name or through a folder
  - a required input of a running or blocked job that isn't supplied by the rules above
  - a running deployment with a test that isn't sure to finish first
  - an unordered change
- An optional input is never a missing input.
- If another job counts as making all of a required name that isn't a pattern, that name is reported unless a job that makes all of it has finished when its reader starts, or runs if the reader is blocked.
- There are as many lines as findings, and each line names the trigger.
- Two running jobs that make the same file always get a finding, for a name that they both make.
- If nothing is found, then however long each job takes:
  - no job is blocked, and each deployment starts with its tests finished
  - each required input has a supplier that has finished when its reader starts, or else it overlaps the repository and has no supplier
  - no two jobs make the same file
  - no job makes or modifies a file while another reads or modifies it, even as an optional input
- An early deployment can really start before one of its tests has ended, and the jobs in an unordered change can really run at the same time.
- A running job with a missing input can really start before it's supplied by the rules above, or before one of its running suppliers has ended. That doesn't prove that the file is absent. A checked-in file is reported too if its only supplier is skipped.

**Proved, for the whole check:** its result is 0 only if no trigger has a finding, and 1 only if one has.

**Checked on every run:** that sorting the jobs loses and repeats none, and puts each after those that it waits for.

**Only tested:**
- Parsing, including which of `not`, `and` and `or` binds tightest, and refusing a malformed file, a misplaced wildcard, a variable on a `repository` line or a curly quote.
- Refusing a name such as `.` on a `repository` line, in a template that no job extends or in a job that's always skipped.
- Which values a condition's pattern matches.
- Which inputs are patterns, which files each one matches, and when two that print alike count as one. The proofs above take that as given.
- Which names use a trigger variable that's empty. The proofs take that as given too.
- Refusing a matrix for its size, and how quickly.
- The order of the findings.
- That optional inputs change no plan, and no other finding's words or order.
- The order of a job's templates, which decides whose axis wins, and refusing a circle or a missing template.
- That a pipeline with no mistake is accepted.
- That two combinations never get the same name, the wording of a finding and the jobs that it names, the notes, and the text of `plan`.
- Reading the file, printing, and turning the check's result or a refusal into the exit code.

The tests compare plans, findings and refusals with a model that plays each run, on random pipelines with shared and nested templates, up to four axes, nested conditions, trigger variables, files inside folders, patterns, modified files, optional inputs and a repository. A second kind hands files over through folders, with variables as steps and many jobs skipped. The count of a matrix's combinations is compared with building them, under small limits. Another test misspells a name at each kind of place where a job can use one. Short patterns are compared with a list of what each could match. Each pair of short names is given to two racing jobs, which mustn't be called clean if the names lead to the same file.

## Size

Memory can grow with the square of the number of jobs. A chain of 100,000 jobs under three triggers takes about 2 seconds and 730 MB.

Wording a finding about a file takes time for each job that makes it. If 20,000 jobs all list one folder, and each lists its own file in it too, their 20,001 findings take about 2 seconds.

Each different pattern is tried once on each name that begins as it does, up to its first wildcard. So 30,000 patterns like `dist/{n}/*.whl` take under a second, but 10,000 like `dist/*-{n}.whl`, over as many files in `dist`, take about 10 seconds. Each reader is then compared with each of its suppliers and modifiers, which takes under a second for 10,000 of each.

A skipped job's output can have a name for each trigger that doesn't skip it, so time can grow with the square of the number of triggers. 1,000 jobs that run for 100 tags and are skipped on 100 branches take about 2 seconds.

A matrix is built one axis at a time, and an exclusion is applied as soon as all of its axes are in. **A job is refused if adding any axis would give more than 250,000 combinations,** counting what the earlier axes and their exclusions left, times that axis's different values. So list early the axes that its exclusions name most. If 20 on/off axes come before the one that rules out nearly all of their combinations, the job is refused. With that one first, it needs almost nothing. All jobs are counted before any is built, so the refusal usually takes well under a second, even with 100,000 axes or exclusions. It's slower if later exclusions have to tell most combinations apart: 65,536 such combinations take about a second for each 100 further axes that exclusions name.

**That limit is for each job, and doesn't say how much memory several large jobs need.** One job with 17 on/off axes takes about 1 GB.
