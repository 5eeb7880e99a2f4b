#!/bin/sh
# Runs the built program, $PROGRAM, on the largest inputs and on streams that fail.
set -eu

# Reads the file `in`, and checks the exit code and all that's printed.
expect() {
  code=0
  "$PROGRAM" < in > out 2> err || code=$?
  if [ "$code" != "$1" ] || [ "$(cat out)" != "$2" ] || [ "$(cat err)" != "$3" ]; then
    echo "expected exit code $1 and '$2$3', but got $code and '$(cat out err)'"
    exit 1
  fi
}

# 10,000 times of a million seeds each, in reverse order. The report is from reference.py.
awk 'BEGIN { for (i = 10000; i > 0; i--) printf "%d,1000000,%d\n", 2 * i, 1000000 - 100 * i }' > in
expect 0 'trend falling
intercept 1.561359 se 0.000032
slope -0.00015614 se 0.00000000
deviance 76152715.049 df 9998
half-life 9999.835
interval bounded 9999.655 10000.015' ''

echo 0,1,1 >> in
expect 3 '' 'error: toomany line 10001'

# Skipped lines and the length of a line have no limit.
{
  yes '# a comment' | head -n 3000000
  head -c 50000000 /dev/zero | tr '\0' 0
  printf ',40,30\n10,40,30'
} > in
expect 0 'trend none
intercept 0.674490 se 0.215451
slope 0.00000000 se 0.03046939
deviance 0.000 df 0
half-life none
interval outside -5.127 15.127' ''

# Output that can't be written isn't a success.
if [ -e /dev/full ]; then
  code=0
  "$PROGRAM" < in > /dev/full 2> err || code=$?
  [ "$code" = 1 ]
  grep -q '^error: output ' err
fi

# Input that can't be read isn't taken for empty.
code=0
"$PROGRAM" < . > out 2> err || code=$?
[ "$code" = 1 ]
[ ! -s out ]
grep -q '^error: input ' err
