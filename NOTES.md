# Notes

## Open questions
None.

## Rules that must always hold
1. A required input passes only if a job that supplies it runs under the same trigger and is sure to finish first, or it's in the repository and no other job counts for a name that overlaps it. A required name that other jobs make whole never passes unless one of them is sure to finish first, or runs if the reader is blocked. A required input is reported in the same way whatever is optional beside it.
2. A deployment passes only if each of its required tests runs, and is sure to finish before it starts.
3. A job that waits on a skipped job is always reported, and nothing that it would have made or tested is counted on.
4. Two running jobs are always reported if one makes a file or folder that the other makes too, by its own name or through a folder.
5. Each platform combination is expanded exactly once, under a name of its own, unless it's excluded, and then never.
6. Every finding names a trigger under which it really happens, and is listed once for that trigger.
7. A pipeline that can't be understood is refused, and never called clean.
8. If nothing is found, then however long each job takes, no job makes or modifies a file while another reads or modifies it, and no two jobs make the same file, however the names are spelled. That includes a file that's read as an optional input. A name outside the workspace, `../*` included, is taken never to lead back in.
9. Unless a pipeline is refused, it keeps its plan, and its findings other than missing inputs, as rules are added for suppliers, for refusals or for lines and patterns that it doesn't use.
10. An optional input is never reported as a missing input, makes no job wait, and changes no plan. A name that the job also has on an `input` or `modifies` line is required, and counts once.

## Other rules
- The checker reads only its own format, and no CI service's YAML.
- Two producers compete even if one is sure to finish first, since the second replaces what the first made.
- A deployment's required tests are those that it names with `tested-by`. One that's skipped counts as not finished.
- Case, backslashes and accents in a file's name are compared exactly, so neither `dist/App` nor `dist\app` is `dist/app`.
- A job that no trigger runs, as with `when branch == mian`, gets only a note, and the exit code can be 0.
- Any circle of jobs is refused, even one of `after` lines that no trigger runs all of.
- These are refused too: a circle of templates; an unknown job, template, variable, axis or trigger; an exclusion of a value that its axis never had; a matrix with every combination excluded; a reference that matches no combination; an axis with a trigger variable's name; and a file with no trigger or no job, for which line 1 is named. Only the first mistake is reported.
- A template's `when`, `needs` and other lines are checked for unknown names only in the jobs that extend it, but a wildcard in its output or in what it modifies, or `**` in its input, optional or not, is always refused. A template that's reached by two routes counts once, at the first.
- For the values that a condition may compare an axis to, or that excuse its marks, a `matrix` line counts even if it's replaced, or is in a template that no job extends. An empty value is no exception, so `when os != ""` is refused unless such a line lists it.
- Each comparison's marks are judged on their own, even in a job that's always skipped.
- For the limit on combinations, axes are added in the order of a job's lines, its templates' first. One that's replaced keeps its first place, with its new values. If a job that's too large has a misspelled exclusion, that's what is reported.
- A value that's listed twice on an axis counts once.
- A blocked job is never reported for an input that a running job makes whole, as an early deployment, or for an unordered change.
- Each name that a running job lists as an output gets one finding if two or more running jobs make it, and that finding lists each of them once.
- A job's own output never counts as its input.
- A skipped job's name that has an empty trigger variable counts for an input with any empty trigger variable, which needn't be the same one. One that's set to `""` is empty too. An empty axis doesn't count, and nor does a spelling on an `optional-input` line.
- An input is a pattern if it's written with a wildcard, even one that a later `..` cancels, as in `dist/*/..`.
- A pattern and a name are different inputs even if they're printed alike, as `*.tar` and `{name}.tar` are when `name` is `*`. Each can get a finding, and requiring one doesn't make the other required.
- A job's findings of one kind follow the order of its required inputs, then of the other names that it modifies, and then of its optional inputs.
- An optional input gets at most one unordered change. It lists the racing jobs that modify it, or if there are none, the racing jobs that make it.
- A missing input that isn't a pattern, isn't modified and doesn't overlap the repository lists every other job that counts as making all of it, whether or not any races with the reader.
- File names are compared after `.`, `..` and extra slashes are resolved, so `/../a` is `/a`, and an empty name is `.`.
- A blocked job isn't skipped, so it's refused too if a variable makes one of its names `.`, `/` or only `..` steps. A skipped job's output of that kind supplies nothing.
- Such a refusal names the first trigger that has one, and the first such job in its plan. Its line is the template's, if the name comes from one.
- Findings are listed by trigger and then by kind, with unordered changes last. Each points at a job's heading, names up to four related jobs, and counts the rest.
- In a finding or a note, a control character in the pipeline file's own name is printed as U+FFFD.
- Lines end with LF or CR LF. Any other line break, such as a lone CR or U+2028, is refused, even in a comment.
- Quotes go around a whole value, so `dist/"my app"` is refused.
- Other marks that look like quotes or patterns are ordinary characters. So `output «my app»` is two files, and `input "app.[ch]"` doesn't read `app.c`.
- Only spaces and tabs separate words. Any other blank or invisible character, such as a no-break space, is refused outside quotes and comments.
- A value can't contain a control character, or braces other than those around a variable. Conditions nest up to about 500 deep.
