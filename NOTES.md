# Notes

## Rules that must always hold
1. A required input passes only if a job that supplies it runs under the same trigger and is sure to finish first, or it's in the repository and no other job counts for a name that overlaps it. A required name that other jobs make whole never passes unless one of them is sure to finish first, or runs if the reader is blocked.
2. A deployment passes only if each of its required tests runs, and is sure to finish before it starts.
3. A job that waits on a skipped job is always reported, and nothing that it would have made or tested is counted on.
4. However the names are spelled, two running jobs are always reported if both make a file, by its own name or through a folder. If nothing is found, then however long each job takes, no job makes or modifies a file while another reads or modifies it, even as an optional input. A name outside the workspace, `../*` included, is taken never to lead back in.
5. Each platform combination is expanded exactly once, under a name of its own, unless it's excluded, and then never.
6. Every finding names a trigger under which it really happens, and is listed once for that trigger.
7. A pipeline that can't be understood is refused, and never called clean.
8. An optional input is never reported as a missing input, makes no job wait, changes no plan, and doesn't change how a required input is reported. A name that the job also has on an `input` or `modifies` line is required, and counts once.

## Other rules

### Characters
- Lines end with LF or CR LF. A lone CR, U+000B, U+000C, U+0085, U+2028 and U+2029 are refused, even in a comment. A byte-order mark at the start of the file is ignored.
- Only spaces and tabs separate words. Outside quotes and comments, any other character with the Unicode property White_Space or Default_Ignorable_Code_Point is refused, such as a no-break or a zero-width space. A character with neither property isn't refused for looking like nothing, so U+2800 and U+FFF9 to U+FFFB are accepted.
- Even in quotes, a value can't contain a control character (a tab included), a mark that changes the direction of text (Bidi_Control), U+10FE80 to U+10FEFF, or braces other than those around a variable.
- Quotes go around a whole value, so `dist/"my app"` is refused. The curly quotes that need straight ones around them are `“ ” ‘ ’`. A combination is printed with quotes where a file would need them.
- Other marks that look like quotes or patterns are ordinary characters. So `output «my app»` is two files, and `input "app.[ch]"` doesn't read `app.c`.

### Refusals
- A circle of jobs is refused even if it's of `after` lines that no trigger runs all of. So are an axis with a trigger variable's name, and a condition that nests more than about 500 deep. Line 1 is named if there's no trigger or no job.
- Only the first mistake is reported. If a job that's too large has a misspelled exclusion, that's the misspelling.
- A template's lines are checked for unknown names only in the jobs that extend it, but a misplaced wildcard, even in quotes, or a name such as `.` that has no variable, is always refused.
- For the values that a condition may compare an axis to, or that excuse its marks, a `matrix` line counts even if it's replaced, or is in a template that no job extends. An empty value is no exception, so `when os != ""` is refused unless such a line lists it. Each comparison's marks are judged on their own, even in a job that's always skipped.
- A blocked job isn't skipped, so it's refused too if a variable makes one of its names `.`, `/` or only `..` steps. The refusal names the first trigger that has such a name, and the first such job in its plan. Its line is the template's, if the name comes from one. A skipped job's output of that kind supplies nothing.

### Templates and matrices
- A template that's reached by two routes counts once, at the first.
- The limit on combinations is compared with what the earlier axes and their exclusions left, times the next axis's values. Axes are added in the order of a job's lines, its templates' first. One that's replaced keeps its first place, with its new values. A value that's listed twice on an axis counts once.

### Files
- File names are compared after `.`, `..` and extra slashes are resolved, so `/../a` is `/a`, and an empty name is `.`. Case, backslashes and accents are compared exactly, so neither `dist/App` nor `dist\app` is `dist/app`.
- An input is a pattern if it's written with a wildcard, even one that a later `..` cancels, as in `dist/*/..`. A pattern and a name are different inputs even if they're printed alike, as `*.tar` and `{name}.tar` are when `name` is `*`. Each can get a finding, and requiring one doesn't make the other required.
- A `*` or a `?` that comes from a variable's value is an ordinary character.
- To tell whether a job lists a name twice, its templates' lines count, and variables are filled in. A name that's both an input and modified counts once, as modified. One that only overlaps a required name stays optional.
- A skipped job's name that has an empty trigger variable counts for an input with any empty trigger variable, which needn't be the same one. It's enough that one of the reader's `input` or `modifies` lines spells the name so. A variable that's set to `""` is empty too. An empty axis doesn't count, and nor does a spelling on an `optional-input` line.

### Findings
- Findings are listed by trigger and then by kind, with unordered changes last. A job's findings of one kind follow the order of its required inputs, then of the other names that it modifies, and then of its optional inputs.
- Each finding points at a job's heading, names up to four related jobs, and counts the rest.
- A gathered input that fails the rule for suppliers lists those that race with its reader, or all of them if none does. Any other missing input lists every other job that counts as making all of it, whether or not any races.
- Each name that a running job lists as an output gets one finding if two or more running jobs make it, and that finding lists each of them once.
- An optional input gets at most one unordered change. It lists the racing jobs that modify it, or if there are none, the racing jobs that make it.
- In a finding or a note, a control character in the pipeline file's own name is printed as U+FFFD.
