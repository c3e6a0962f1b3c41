# Reviews

## 2027-01-07, at 1b214e8

### Bugs

**1. A checked-in file is reported missing, because of a skipped job that never makes it.**

    trigger push
    trigger release tag=v1
    repository docs
    job notes
      when tag != ""
      output docs/{tag}
    job lint
      input docs/index.md

The right answer is 0 findings and exit code 0. `docs/index.md` is checked in, and all that `notes` ever makes is `docs/v1`. So nothing goes wrong on `push`, and SPEC.md says that every finding names a trigger under which it happens (NOTES.md, rule 6). README.md itself offers `output {tag}` under `when tag != ""` as the way to write such a job.

`check` exits with 1, and prints:

    p.ci:7: on push: missing input: lint reads docs/index.md, which comes from notes (skipped)
    checked 2 jobs under 2 triggers: 1 finding

Neither `after notes` nor `repository docs/index.md` helps. With `output docs/v1`, which is the same pipeline, there's no finding. README.md's rules for suppliers and for unset variables do give this answer if they're read together to the letter, so they may need a word too.

### For the owner to decide

Each of these was seen, and is what README.md or NOTES.md describes. The first five get "0 findings".

1. **A checked-in folder can hide the release-day failure.** Take `trigger push branch=main`, `trigger release tag=v1` and `repository docs`. `api` has `when branch == main` and `output docs/{branch}/api.html`, and `publish` has `after api` and `input docs/main/api.html`. On `release` nobody makes that file, but it's taken to be checked in. With the output spelled `docs/main/api.html`, it's reported. This is the reverse of bug 1.
2. **A pattern passes on a file that might be a folder.** `input dist/*/app` passes with its real maker skipped, if the reader waits for a job that makes `dist/notes.txt`. Beyond README.md's warning, `repository README.md` alone satisfies `input */app.tar`.
3. **A folder is trusted to hold anything.** `input dist/typo src/typo` passes after `output dist` and `repository src`.
4. **A pattern tolerates a skipped platform.** A release that gathers `dist/*.whl` passes though its mac wheel is only built on `push`.
5. **One file can have two names.** `output ../cache` competes with neither `../../ci/cache` nor `/builds/cache`, though all three can be one folder outside the workspace. Rule 8 says "however the names are spelled". The limits that are already settled act the same way: `dist/App` and `dist/app`, and `../proj/src` and `src`.
6. **An optional input that races with its maker fails the check.** This is NOTES.md's open question. Shards with `optional-input timings/*.json` and `output timings/{os}.json` each get an unordered change. The `after` line that NOTES.md suggests can't mend that, since a job's combinations can't wait for each other.
7. **A checked-in folder is "missing" if a skipped job would add to it.** With `repository src` and a nightly `output src/gen.c`, `input src` is a missing input on `push`, even with `after`.
8. **Two inputs that print alike get the same line twice,** as `input dist/*/..` and `optional-input dist` do beside a racing modifier.
9. **Some very large pipelines are slow.** 200 patterns like `src/*/f{n}.c` over 50,000 `repository` names under 10 triggers take 9 s. 1,000 patterns over 200,000 names under 20 triggers were stopped at 100 s. Six stages of 3,000 combinations, each needing all of the stage before, take 28 s under 10 triggers, and with 256 they take 0.1 s.

### What was tried

- 40,000 random pipelines against a model written for this review, with optional inputs, patterns, modified files, a repository, templates, and names with `..`, backslashes, brackets, accents, and wildcards or nothing in a variable. The findings, the jobs that they name, the refusals and the exit codes all agreed. The model follows README.md to the letter, so it shares bug 1.
- 30,000 damaged copies of the example. None panicked or hung, and each refusal was one line with a line number.
- About 45 pipelines by hand, at the edges of the rules.
- A file through a link, a pipe and `/dev/stdin`; a folder; an empty file; the same file twice; `plan` piped into `check`; and a full or closed output.
- A 120 MB file, 50,000 nested templates, a circle of 100,000 jobs, 3,000 triggers, 39,800 exclusions and a name of 500,000 steps. Each took under 4 s. README.md's times for a long chain and for 10,000 patterns held.
