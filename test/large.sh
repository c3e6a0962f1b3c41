#!/bin/sh
# Runs the built program, $PROGRAM, on pipelines far larger than any real one.
set -eu

# Checks the pipeline on standard input, and compares the summary. Its plan has to succeed too.
# A third argument is the seconds that each may take.
expect_summary() {
  cat > large.ci
  timeout "${3:-600}" "$PROGRAM" plan large.ci > plan || { echo "no plan for '$2'"; exit 1; }
  code=0
  timeout "${3:-600}" "$PROGRAM" check large.ci > out || code=$?
  if [ "$code" != "$1" ] || [ "$(tail -n 1 out)" != "$2" ]; then
    echo "expected exit code $1 and '$2', but got $code and '$(tail -n 1 out)'"
    exit 1
  fi
}

# Prints the `matrix` lines of some axes, named by a prefix and a number, that all have these values.
axes() {
  seq "$2" | awk -v name="$1" -v values="$3" '{ print "matrix " name $0 " = " values }'
}

# Gives a job the lines on standard input, which both commands have to refuse within seconds.
expect_too_large() {
  { printf 'trigger push\njob build\n'; cat; } > large.ci
  for command in check plan; do
    code=0
    timeout 10 "$PROGRAM" "$command" large.ci > out 2> err || code=$?
    if [ "$code" != 2 ] || [ -s out ] || ! grep -q 'large.ci:2: .* 250,000 ' err; then
      echo "$1: expected $command to refuse it, but got $code and '$(cat err)'"
      exit 1
    fi
  done
}

# Prints a trigger, and a template that makes a job for each number up to this one.
wide() {
  printf 'trigger push\ntemplate wide\nmatrix n = %s\n' "$(seq -s ' ' "$1")"
}

# A long chain, written from its end. Skipping its first job blocks the rest and starves them.
{
  printf 'trigger push\ntrigger release\n'
  awk 'BEGIN { for (n = 30000; n > 0; n--) print "job j" n "\nneeds j" (n - 1) "\ninput first" }'
  printf 'job j0\nwhen trigger == push\noutput first\n'
} | expect_summary 1 'checked 30,001 jobs under 2 triggers: 60,000 findings'

# Two large matrices, joined platform by platform.
expect_summary 0 'checked 100,001 jobs under 1 trigger: 0 findings' <<END
trigger push
template wide
  matrix a = $(seq -s ' ' 100)
  matrix b = $(seq -s ' ' 500)
job build
  extends wide
  output app-{a}-{b}
job test
  extends wide
  needs build[a={a}, b={b}]
  input app-{a}-{b}
job deploy
  needs test
  tested-by test
END

# A tower of templates, with a huge number of routes to the lowest.
{
  printf 'trigger push\njob top\nextends t100000\ntemplate t0\ntemplate t1\ninput lowest\n'
  awk 'BEGIN { for (n = 2; n <= 100000; n++) print "template t" n "\nextends t" (n - 1) " t" (n - 2) }'
} | expect_summary 1 'checked 1 job under 1 trigger: 1 finding'

# Forty features that are built one at a time. Nearly all of the 2^40 combinations are excluded.
awk 'BEGIN {
  print "trigger push\njob build"
  for (n = 0; n < 40; n++) print "matrix f" n " = on off"
  for (n = 0; n < 40; n++) for (m = 0; m < n; m++) print "exclude f" m "=on f" n "=on"
}' | expect_summary 0 'checked 41 jobs under 1 trigger: 0 findings' 10

# The largest matrix that's allowed. A value that's listed twice counts once.
{ printf 'trigger push\njob build\n'; axes a 2 "$(seq -s ' ' 500) 1"; } |
  expect_summary 0 'checked 250,000 jobs under 1 trigger: 0 findings' 30

echo "matrix a = $(seq -s ' ' 250001)" | expect_too_large 'one combination too many'
axes a 3 "$(seq -s ' ' 10000)" | expect_too_large 'wide axes'
axes a 100000 'on off' | expect_too_large 'many axes'

# None of these can be refused in time by building the combinations that come before the limit.
{ axes a 17 'on off'; axes b 10000 only; axes c 1 'on off'; } | expect_too_large 'axes of one value'
axes a 18 "$(printf '%05000d %05000d' 0 1)" | expect_too_large 'long values'
{ axes a 16 'on off'; axes b 10000 'on off'; seq 9998 | sed 's/.*/exclude b&=on/'; } |
  expect_too_large 'axes that are cut back at once'
{
  axes a 3 "$(seq -s ' ' 500)"
  awk 'BEGIN { for (n = 1; n <= 500; n++) for (m = 1; m < n; m++) print "exclude a1=" m " a2=" n }'
} | expect_too_large 'many exclusions'
{
  echo "matrix a = $(seq -s ' ' 100000)"
  axes b 2 'x y'
  seq 60000 100000 | sed 's/.*/exclude a=& b1=x/'
} | expect_too_large 'many exclusions on a wide axis'
{
  axes a 17 'on off'
  echo "matrix only = $(seq -s ' ' 500)"
  awk 'BEGIN { for (n = 1; n <= 17; n++) for (m = 1; m <= 500; m++) print "exclude a" n "=on only=" m }'
} | expect_too_large 'exclusions that come too late'
{
  axes a 18 'on off'
  printf 'needs %s\ntemplate large\n' "$(seq -f 'large%g' -s ' ' 50)"
  axes a 17 'on off'
  seq 50 | sed 's/.*/job large&\nextends large/'
} | expect_too_large 'other large jobs'

# A large matrix, and a job for each of its combinations.
{
  printf 'trigger push\njob build\nmatrix n = %s\noutput app-{n}\n' "$(seq -s ' ' 20000)"
  seq 20000 | sed 's/.*/job test&\nneeds build[n=&]\ninput app-&/'
} | expect_summary 0 'checked 40,000 jobs under 1 trigger: 0 findings' 15

# A reference costs what it chooses, whatever its keyword and its axes, and wherever it's written.
for choice in 'a=\1,b=\2' 'b=\2,a=\1' 'a=\1,b=\2,c=x'; do
  for heading in 'job use\1-\2\n' 'job use\1-\2\nextends t\1-\2\ntemplate t\1-\2\n' ''; do
    case $heading in '') jobs=10,001 ;; *) jobs=20,001 ;; esac
    {
      printf 'trigger push\njob build\nmatrix c = x\n'
      printf 'matrix %s = %s\n' a "$(seq -s ' ' 0 99)" b "$(seq -s ' ' 0 99)"
      echo 'job use'
      awk 'BEGIN { for (n = 0; n < 10000; n++) print int(n / 100), n % 100 }' |
        sed -E "s/(.*) (.*)/${heading}needs build[$choice]\nafter build[$choice]\ntested-by build[$choice]/"
    } | expect_summary 0 "checked $jobs jobs under 1 trigger: 0 findings" 15
  done
done

# Each reference has its seven axes in another order, as a generator that loops over a hash might.
awk 'BEGIN {
  print "trigger push\njob build"
  for (n = 0; n < 7; n++) print "matrix a" n " = 0 1 2 3"
  for (order = 0; order < 5040; order++) {
    for (n = 0; n < 7; n++) axes[n] = n
    choices = ""
    code = order
    for (left = 7; left > 0; left--) {
      choices = choices (left < 7 ? "," : "") "a" axes[code % left] "=0"
      axes[code % left] = axes[left - 1]
      code = int(code / left)
    }
    print "job use" order "\nneeds build[" choices "]"
  }
}' | expect_summary 0 'checked 21,424 jobs under 1 trigger: 0 findings' 15

# Many skipped jobs list a folder, and as many that run each make a file in it.
expect_summary 0 'checked 200,000 jobs under 1 trigger: 0 findings' 15 <<END
trigger push
template wide
  matrix a = $(seq -s ' ' 200)
  matrix b = $(seq -s ' ' 500)
job old
  extends wide
  when trigger != push
  output dist
job new
  extends wide
  output dist/app-{a}-{b}
END

# Many jobs that run all list a folder, so each one's own file in it is contested too.
printf 'trigger push\njob build\nmatrix n = %s\noutput dist dist/app-{n}\n' "$(seq -s ' ' 10000)" |
  expect_summary 1 'checked 10,000 jobs under 1 trigger: 10,001 findings' 15

# A folder's name has half a million steps, down or up.
for step in a ..; do
  deep=$(yes "$step" | head -n 500000 | tr '\n' /)
  printf 'trigger push\njob a\noutput %s\njob b\nneeds a\ninput %s\n' "${deep}x" "${deep}x/y" |
    expect_summary 0 'checked 2 jobs under 1 trigger: 0 findings' 10
done

# Each platform has its own checked-in folder, its own folder to sign and its own pattern.
expect_summary 0 'checked 90,001 jobs under 1 trigger: 0 findings' 15 <<END
$(wide 30000)
$(seq 30000 | sed 's|.*|repository src/&/main.c|')
job build
  extends wide
  input src/{n}
  output dist/{n}/app.whl
job sign
  extends wide
  needs build[n={n}]
  modifies dist/{n}
job test
  extends wide
  needs sign[n={n}]
  input dist/{n}/*.whl
job publish
  needs sign
  input dist/*/*.whl
END

# Many jobs read one pattern that as many supply, and one folder with as many checked-in files.
expect_summary 0 'checked 20,001 jobs under 1 trigger: 0 findings' 15 <<END
$(wide 10000)
$(seq 10000 | sed 's|.*|repository src/&.c|')
job build
  extends wide
  output dist/{n}.whl
job built
  needs build
job test
  extends wide
  needs built
  input dist/*.whl src
END

# Many jobs all race to modify one file.
{ wide 10000; printf 'repository app\njob sign\nextends wide\nmodifies app\n'; } |
  expect_summary 1 'checked 10,000 jobs under 1 trigger: 10,000 findings' 15

# Each platform can do without its own cache, and gets it under only one trigger.
expect_summary 0 'checked 60,000 jobs under 2 triggers: 0 findings' 15 <<END
$(wide 30000)
trigger nightly
job warm
  extends wide
  when trigger == nightly
  output cache/{n}/deps
job build
  extends wide
  after warm[n={n}]
  optional-input cache/{n} cache/{n}/*.idx timings/{n}
END

# Many jobs can do without a folder, and all race with as many that fill it.
expect_summary 1 'checked 20,000 jobs under 1 trigger: 10,000 findings' 15 <<END
$(wide 10000)
job warm
  extends wide
  output cache/{n}
job build
  extends wide
  optional-input cache
END

# One job has a huge number of optional inputs, and requires every other one.
{
  printf 'trigger push\njob build\n'
  seq 200000 | sed 's/^/optional-input file-/'
  seq 1 2 200000 | sed 's/^/input file-/'
} | expect_summary 1 'checked 1 job under 1 trigger: 100,000 findings' 15

# Each platform has a folder for each of ten tags, and is skipped under ten triggers with none.
expect_summary 1 'checked 20,000 jobs under 21 triggers: 110,000 findings' 30 <<END
$(wide 10000)
$(seq 10 | sed 's/.*/trigger push& branch=b&\ntrigger release& tag=v&/')
repository docs
job notes
  extends wide
  when tag != ""
  output docs/{n}/{tag}
job publish
  extends wide
  when tag == ""
  after notes[n={n}]
  input docs/{n}/index.md docs/{n}/v1/notes.md
END

# One job spells a huge number of inputs with an empty variable, and each has a stray supplier.
{
  printf 'trigger push\ntrigger release tag=v1\nrepository docs\n'
  printf 'job notes\nwhen tag != ""\noutput docs/{tag}\njob stray\nwhen tag == ""\n'
  seq 100000 | sed 's|.*|output docs/&/stray|'
  printf 'job publish\nafter notes stray\n'
  seq 100000 | sed 's|.*|input docs/{tag}/&|'
} | expect_summary 1 'checked 3 jobs under 2 triggers: 100,000 findings' 15

# A pattern has half a million steps, or as many wildcards in one step.
for step in / -; do
  deep=$(yes a | head -n 500000 | tr '\n' "$step")
  printf 'trigger push\njob a\noutput %s\njob b\nneeds a\ninput %s\n' \
    "${deep}x" "$(echo "$deep" | tr a '*')?" |
    expect_summary 0 'checked 2 jobs under 1 trigger: 0 findings' 10
done
