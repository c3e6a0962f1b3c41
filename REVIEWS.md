# Reviews

## 2027-01-07, at 1b214e8

### Bugs

**1. A checked-in file is reported missing, because of a skipped job that never makes it.**

    trigger push
    trigger release tag=v1
    repository docs
    job notes
      when tag != ""
      output docs/{tag}
    job lint
      input docs/index.md

The right answer is 0 findings and exit code 0. `docs/index.md` is checked in, and all that `notes` ever makes is `docs/v1`. So nothing goes wrong on `push`, and SPEC.md says that every finding names a trigger under which it happens (NOTES.md, rule 6). README.md itself offers `output {tag}` under `when tag != ""` as the way to write such a job.

`check` exits with 1, and prints:

    p.ci:7: on push: missing input: lint reads docs/index.md, which comes from notes (skipped)
    checked 2 jobs under 2 triggers: 1 finding

Neither `after notes` nor `repository docs/index.md` helps. With `output docs/v1`, which is the same pipeline, there's no finding. README.md's rules for suppliers and for unset variables do give this answer if they're read together to the letter, so they may need a word too.

### For the owner to decide

Each of these was seen, and is what README.md or NOTES.md describes. The first five get "0 findings".

1. **A checked-in folder can hide the release-day failure.** Take `trigger push branch=main`, `trigger release tag=v1` and `repository docs`. `api` has `when branch == main` and `output docs/{branch}/api.html`, and `publish` has `after api` and `input docs/main/api.html`. On `release` nobody makes that file, but it's taken to be checked in. With the output spelled `docs/main/api.html`, it's reported. This is the reverse of bug 1.
2. **A pattern passes on a file that might be a folder.** `input dist/*/app` passes with its real maker skipped, if the reader waits for a job that makes `dist/notes.txt`. Beyond README.md's warning, `repository README.md` alone satisfies `input */app.tar`.
3. **A folder is trusted to hold anything.** `input dist/typo src/typo` passes after `output dist` and `repository src`.
4. **A pattern tolerates a skipped platform.** A release that gathers `dist/*.whl` passes though its mac wheel is only built on `push`.
5. **One file can have two names.** `output ../cache` competes with neither `../../ci/cache` nor `/builds/cache`, though all three can be one folder outside the workspace. Rule 8 says "however the names are spelled". The limits that are already settled act the same way: `dist/App` and `dist/app`, and `../proj/src` and `src`.
6. **An optional input that races with its maker fails the check.** This is NOTES.md's open question. Shards with `optional-input timings/*.json` and `output timings/{os}.json` each get an unordered change. The `after` line that NOTES.md suggests can't mend that, since a job's combinations can't wait for each other.
7. **A checked-in folder is "missing" if a skipped job would add to it.** With `repository src` and a nightly `output src/gen.c`, `input src` is a missing input on `push`, even with `after`.
8. **Two inputs that print alike get the same line twice,** as `input dist/*/..` and `optional-input dist` do beside a racing modifier.
9. **Some very large pipelines are slow.** 200 patterns like `src/*/f{n}.c` over 50,000 `repository` names under 10 triggers take 9 s. 1,000 patterns over 200,000 names under 20 triggers were stopped at 100 s. Six stages of 3,000 combinations, each needing all of the stage before, take 28 s under 10 triggers, and with 256 they take 0.1 s.

### What was tried

- 40,000 random pipelines against a model written for this review, with optional inputs, patterns, modified files, a repository, templates, and names with `..`, backslashes, brackets, accents, and wildcards or nothing in a variable. The findings, the jobs that they name, the refusals and the exit codes all agreed. The model follows README.md to the letter, so it shares bug 1.
- 30,000 damaged copies of the example. None panicked or hung, and each refusal was one line with a line number.
- About 45 pipelines by hand, at the edges of the rules.
- A file through a link, a pipe and `/dev/stdin`; a folder; an empty file; the same file twice; `plan` piped into `check`; and a full or closed output.
- A 120 MB file, 50,000 nested templates, a circle of 100,000 jobs, 3,000 triggers, 39,800 exclusions and a name of 500,000 steps. Each took under 4 s. README.md's times for a long chain and for 10,000 patterns held.

## 2027-01-07, second review, at e73e6e9

### Bugs

No new bug was found. Bug 1 above is still there, since the code hasn't changed.

### For the owner to decide

These add to the nine above. Each was seen, and 10 to 15 follow README.md or NOTES.md.

10. **A condition written as a CI service would take it hides the release-day failure.** This gets "0 findings" and no note:

        trigger push
        trigger release tag=v1.0
        job build
          when not tag matches "v[0-9]*"
          output app
        job publish
          when tag != ""
          after build
          input app

    The brackets are ordinary characters, so `build` is taken to run on `release`. `not tag matches ^v.*`, `tag != v*` and `not trigger matches nightly|release` pass too. With `not tag matches v*`, the missing input is reported. Should a comparison that comes out the same under every trigger get a note?
11. **A misspelled variable on a trigger's line switches off that trigger's jobs.** With `trigger rc tag=v1-rc` and `trigger release tga=v1`, a job with `when tag != ""` is skipped on `release`, so its missing input there goes unreported. There's no note, because it runs on `rc`. Nothing says that `tga` is never used.
12. **One stray file in a folder stands in for the whole folder.** `build` makes `dist` and is skipped on `release`, where `notes` makes `dist/notes.txt`. `publish` waits for both and has `input dist`, which is rightly reported. Add `modifies dist` to it, or `repository dist/.gitkeep`, and there are 0 findings. With that `repository` line, `input dist` also passes when no job makes anything.
13. **A skipped modifier is never reported.** If `sign` has `modifies app` and runs only on `push`, then `publish`, with `after sign` and `input app`, ships the unsigned file on `release` with 0 findings.
14. **An unset variable widens a running job's output to its folder.** On a trigger with no tag, `output dist/{tag}` is `dist`, so it supplies `input dist/app.tar`, which no job lists. `output {tag}` would be refused there.
15. **A template's exclusion beats the job's own matrix.** A job with `matrix os = mac win`, whose template has `exclude os=mac`, runs only on `win`. Only `plan` shows it.
16. **The blank Braille character, U+2800, is accepted outside quotes.** So `output x` followed by one doesn't compete with `output x`. NOTES.md says that any blank or invisible character is refused there. It isn't counted as a bug, since Unicode calls this one neither a space nor ignorable. U+FFF9 to U+FFFB are accepted too.
17. **Two more extreme shapes are costly,** and README.md's section on size names neither.
    - A 256 by 256 matrix with one `exclude` line for each pair below its diagonal (32,640 lines) takes 9 s. At 400 by 400 it takes 52 s, and 500 by 500 was stopped at 70 s.
    - A job with 5,000 combinations and a `when` line of 2,500 `or` terms, a 56 KB file, needs 3.7 GB. With 256 combinations and 128 terms it needs 27 MB.

### What was tried

The first review concentrated on files and their names. This one looked at conditions, matrices, references, `plan`, the command line and the promises to keep old answers.

- 20,000 random pipelines against a new model, with nested conditions, `matches`, exclusions, replaced axes, shared templates and references that choose platforms. They had shuffled lines, odd spacing, both quotes, comments, CR LF, and keywords as names and values. About 8,000 were rightly refused. For the rest, the plans, findings, line numbers, named jobs, notes and exit codes all agreed.
- NOTES.md's rule 9: those pipelines got the same bytes from builds of a5a6f4e, 5134f7b and 741a09a. So did 11,000 with patterns, modified files and a repository, from the last two.
- In those 11,000, shuffling jobs and lines and repeating lines changed no finding's kind, reader or file. Adding optional inputs, unless they were refused, changed no plan and kept every old finding, in order (rule 10).
- About 80 pipelines by hand, including conditions at the limit of their depth, and every control, format and space character in a name.
- Wrong arguments; pipeline files named with a blank, a newline, a leading dash or bytes that aren't UTF-8; UTF-16; a terminal or a closed descriptor as input; and slow, non-blocking pipes at both ends.
- A monorepo of 6,000 jobs and 100,000 checked-in files under 10 triggers, which takes 2 s, and eleven other large shapes.
