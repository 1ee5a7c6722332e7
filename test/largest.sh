#!/bin/sh
# Runs the largest patterns and outages, and a list of a million times, through the built program.
set -eu

# Expects the last line of the script's output to match the pattern, ignoring the columns' padding.
expect_last_line() {
  "$PROGRAM" < script > out
  last=$(tail -n 1 out | tr -s ' ' | sed 's/^ //')
  [ "$last" = "$1" ] || { echo "expected '$1', but got '$last'"; exit 1; }
}

# Every one of a million restarts stays in the window, and the last is the first over the limit.
cat > script <<'END'
policy a base=1ms multiplier=1 burst=999999 window=1000y
replay steady count=1000000 gap=1s
END
expect_last_line '1000000 277:46:39.000 999999 1ms 1ms 277:46:39.001 1000000 CRASH-LOOPING'
test "$(grep -c CRASH-LOOPING out)" = 1

# The slowest growth needs the largest exact fractions. 1.001 ^ 24075 was worked out separately.
cat > script <<'END'
policy a base=1ms multiplier=1.001 cap=1000y window=1000y
replay steady count=1000000 gap=8h
END
delay=326d12h19m54.32s
expect_last_line "24076 7993944:00:00.000 24075 $delay $delay 8001780:19:54.320 24076 still looping, 756 skipped"

# The times come in reverse order, and all but the first fall in one delay.
{ echo 'policy a base=1h cap=1h'; printf 'replay '; seq 999999 -1 0 | tr '\n' ' '; } > script
expect_last_line '1 0:00:00.000 0 1h 1h 1:00:00.000 1 999999 skipped'

# A million failed starts are allowed, in two outages together, and one more is refused.
cat > script <<'END'
policy spin base=0
replay 0..600s 1000s..1400s life=1ms
END
expect_last_line '1000002 0:23:20.000 400000 0s 0s 0:23:20.000 300000 still looping'
test "$(grep -c 'failed start$' out)" = 1000000

# Expects the script to stop at its replay, naming the policy spin, with no part of a report.
expect_too_many() {
  code=0
  "$PROGRAM" < script > out 2> err || code=$?
  test "$code" = 1
  grep -q 'policy spin would make over 1,000,000 failed starts' err
  test "$(grep -vc ': base=' out)" = 0
}

printf 'policy spin base=0\nreplay 0..600s 1000s..1400001 life=1ms\n' > script
expect_too_many
printf 'policy calm base=1h cap=1h\npolicy spin base=0\nreplay 0s..1h life=1ms\n' > script
expect_too_many
printf 'policy spin base=0\nreplay 0..1000y life=1ms\n' > script
expect_too_many

# A million crashes are joined in pairs, and one restart ends all of those outages.
echo 'policy a base=1d cap=1d' > script
{ echo 'replay join=1'; seq 0 4 1999999; seq 1 4 1999999; } | tr '\n' ' ' >> script
expect_last_line '1 0:00:00.000 0 1d 1d 24:00:00.000 1 499999 skipped'
grep -qx '1,000,000 crashes (1,000,000 joined), 500,000 outages, life=1s, seed 1' out

# None of half a million start-ups ends before the next outage, so all of those wait for the last.
echo 'policy a base=1ms multiplier=1' > script
{ echo 'replay join=1 startup=1000y'; seq 0 4 1999999; seq 1 4 1999999; } | tr '\n' ' ' >> script
expect_last_line '500000 0:33:19.996 499999 1ms 1ms 0:33:19.997 75000 still looping'
test "$(grep -c ' 8760000:33:19.997 ' out)" = 500000
grep -Eq '^a +500000 +0 +365000d33m19.997s +365000d33m19.996s ' out
