#!/bin/sh
# Runs scripts through the built program, $PROGRAM, in an empty folder.
set -eu

cat > script <<'END'
policy jittery base=500ms multiplier=1.5 jitter=0.3
seed 42
replay random count=200
END

# Two processes give the same timeline for one seed, and another seed gives another.
"$PROGRAM" < script > first
cat script | "$PROGRAM" > second
cmp first second
grep -q CRASH-LOOPING first
sed 's/seed 42/seed 43/' script | "$PROGRAM" > third
test "$(tail -n 1 first)" != "$(tail -n 1 third)"

code=0
echo 'policy a cap=soon' | "$PROGRAM" 2> err || code=$?
test "$code" = 1
grep -q 'line 1: cap' err

# Input that can't be read is never taken for an empty script.
code=0
"$PROGRAM" < . 2> err || code=$?
test "$code" = 2
grep -q 'standard input' err
