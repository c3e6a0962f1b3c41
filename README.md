# wirecheck

Works out which jobs of a build pipeline run under each trigger, and reports jobs that wait on skipped jobs, missing inputs, competing producers and deployments that can start before their tests finish.

    stet build
    tmp/main check examples/release.ci    # report what goes wrong under each trigger
    tmp/main plan examples/release.ci     # list the jobs that run under each trigger

The check prints:

    examples/release.ci:11: on nightly: competing producers: dist/app-linux-x64 is made by build[os=linux,arch=x64], fuzz
    examples/release.ci:28: on release: waits on a skipped job: announce needs manual (skipped)
    examples/release.ci:32: on release: missing input: publish reads dist/manual.pdf, which comes from manual (skipped)
    examples/release.ci:32: on release: early deployment: publish can start without test[os=windows,arch=x64] (not waited for)
    checked 10 jobs under 3 triggers: 4 findings

`check` exits with 0 if it finds nothing, and 1 if it finds something. Both commands exit with 2 if the pipeline can't be read or understood. A file named `-` is standard input.

## The pipeline file

    trigger push     branch=main
    trigger release  tag=v1.0

    template every-platform
      matrix os = linux windows

    job build
      extends every-platform
      output app-{os}

    job test
      extends every-platform
      needs build[os={os}]
      input app-{os}

    job publish
      when tag matches v*
      needs test
      tested-by test
      input app-linux app-windows

`trigger NAME variable=value ...` lists one way in which the pipeline can start. `job NAME` and `template NAME` each begin a block, which can have any number of these lines:

| Line | Meaning |
|-|-|
| `when CONDITION` | The job is *skipped* unless all of its conditions hold. |
| `needs JOB ...` | It waits for these jobs. If one doesn't run, this job is *blocked*: it's reported, and doesn't run either. |
| `after JOB ...` | It waits for those of these jobs that run. |
| `input FILE ...` | It reads these files. Each has to come from a job that runs and that it waits for, directly or through other jobs that run. |
| `output FILE ...` | It makes these files. No other job that runs may make them too. |
| `tested-by JOB ...` | It's a deployment, and these tests have to run and finish first. This states the rule, and doesn't make it wait. |
| `matrix AXIS = VALUE ...` | It becomes one job for each combination of its axes' values. |
| `exclude AXIS=VALUE ...` | The combinations that have all of these values are left out. |
| `extends TEMPLATE ...` | It has these templates' lines too, from left to right, before its own. A later `matrix` line replaces an earlier one for the same axis. |

- **Conditions** compare a variable to a value by `==`, `!=` or `matches`, whose patterns have `*` and `?`. Combine them with `not`, `and`, `or` and parentheses.
- **Variables** are the job's axes, the triggers' variables, and `trigger`, which is the trigger's name. One that only other triggers set is empty, as in `when tag == ""`. A file's name can use them, as in `app-{os}-{tag}`.
- **A job's name** stands for all of its combinations. `build[os=linux]` chooses some, and `build[os={os}, arch={arch}]` those that match this job's own. A combination is printed in the same form, with quotes where a file would need them.
- **Names** have ASCII letters, digits, `_`, `-` and `.`. Put a value or a file's name in quotes if it has a blank or any of `( ) [ ] , = ! ' "`. Outside one, `#` begins a comment. Indentation is optional.

## What's proved, and what's only tested

Proved, for any list of expanded jobs under one trigger:
- If nothing is found, then however long each job takes, every job whose conditions hold has all the jobs that it needs running, and starts with its inputs made and its required tests finished.
- The findings are exactly these: each blocked job, each file that two running jobs make, each input and deployment of a running job that breaks its rule above, and each input of a blocked job that no running job makes.
- When a job isn't counted as finishing before another, there's a possible run in which it doesn't.

Also proved: given a matrix's axes and exclusions, each combination comes out exactly once, unless it's excluded, and nothing else does.

Getting from the file to those jobs and axes is only tested: parsing, templates, conditions, file names, choosing combinations, and refusing mistakes. So are the wording of a finding, the trigger that it names and the exit code. The tests include a comparison, on random pipelines, with a model that plays each run. That jobs are sorted after those they wait for is checked on every run.

## Size

Every combination is held in memory, even one that's then excluded, and memory can grow with the square of the number of jobs. A chain of 100,000 jobs under three triggers takes about 2 seconds and 730 MB.
