#!/bin/sh
# Runs the built program, $PROGRAM, on the largest inputs and on streams that fail.
set -eu

# Reads the file `in`, and checks the exit code and all that's printed. Any further arguments are
# the program's. None of these inputs should take more than a few seconds.
expect() {
  want_code=$1 want_out=$2 want_err=$3
  shift 3
  code=0
  timeout 10 "$PROGRAM" "$@" < in > out 2> err || code=$?
  if [ "$code" != "$want_code" ] || [ "$(cat out)" != "$want_out" ] || [ "$(cat err)" != "$want_err" ]; then
    echo "expected exit code $want_code and '$want_out$want_err', but got $code and '$(cat out err)'"
    exit 1
  fi
}

# Puts a row of 50 million headings at the top of `in`, and expects the last report again.
expect_same_with_headings() {
  { printf '\357\273\277'; head -c 50000000 /dev/zero | tr '\0' ,; printf '\r\n'; cat in; } > export
  mv export in
  expect 0 "$(cat out)" '' --header "$@"
}

# 10,000 times of a million seeds each, in reverse order. The report is from reference.py.
awk 'BEGIN { for (i = 10000; i > 0; i--) printf "%d,1000000,%d\n", 2 * i, 1000000 - 100 * i }' > in
expect 0 'trend falling
intercept 1.561359 se 0.000032
slope -0.00015614 se 0.00000000
deviance 76152715.049 df 9998
half-life 9999.835
interval bounded 9999.655 10000.015' ''

cp in data
expect_same_with_headings

echo 0,1,1 >> in
expect 3 '' 'error: toomany line 10002' --header

mv data in
echo 0,1,1 >> in
expect 3 '' 'error: toomany line 10001'

# 3,333 lots like the spec's first example, which divide its slope's variance by 3,333.
awk 'BEGIN {
  for (t = 0; t < 3; t++) for (i = 3333; i > 0; i--) printf "%032d,%d,100,%d\n", i, 10 * t, 90 - 40 * t
  print "last,0,1,1"
}' > in
expect 0 "trend falling
slope -0.12815516 se 0.00020937
deviance 0.000 df 6665
$(awk 'BEGIN { for (i = 1; i <= 3333; i++) printf "lot %032d %s %s %s\n", i,
  "deviance 0.000 intercept 1.281552 se 0.087029", "half-life 10.000 interval bounded 8.669 11.331",
  "standard 85 time 1.913 interval bounded 0.582 3.243" }')
lot last all-germinated" '' --lots --standard 85

# The same, with a byte-order mark and CRLF on every line.
LC_ALL=C awk '{ printf "\357\273\277%s\r\n", $0 }' in > export
mv export in
expect 0 "$(cat out)" '' --lots --standard 85
expect_same_with_headings --lots --standard 85

# One steep lot, which leaves 4,999 others with |η| from 2,000 to 47 million.
awk 'BEGIN {
  print "A,0,1000000,999999\nA,0.002,1000000,1"
  for (i = 0; i < 4999; i++) printf "B%04d,0,1000000,1000000\nB%04d,%d,%d,0\n", i, i, 4 * i + 1, i + 1
}' > in
expect 0 "trend falling
slope -4753.42430882 se 142.89791494
deviance 0.000 df 4999
lot A deviance 0.000 intercept 4.753424 se 0.202088 half-life 0.001 interval bounded 0.001 0.001
$(awk 'BEGIN { for (i = 0; i < 4999; i++) printf "lot B%04d deviance 0.000 undetermined\n", i }')" '' --lots

# A lot for every line.
awk 'BEGIN { for (i = 0; i < 10000; i++) printf "%d,%d,10,5\n", i, i }' > in
expect 4 '' 'error: times' --lots

# A stray carriage return, at the end of a huge comment or row of headings.
for first in '#' t; do
  { printf '\n%s' "$first"; head -c 50000000 /dev/zero | tr '\0' ,; printf '\r0,40,30\n'; } > in
  expect 3 '' 'error: malformed line 2' --header
done

# Skipped lines and the length of a line have no limit.
{
  yes '# a comment' | head -n 3000000
  head -c 50000000 /dev/zero | tr '\0' 0
  printf ',40,30\n10,40,30'
} > in
expect 0 'trend none
intercept 0.674490 se 0.215451
slope 0.00000000 se 0.03046939
deviance 0.000 df 0
half-life none
interval outside -5.127 15.127' ''

# Output that can't be written isn't a success.
if [ -e /dev/full ]; then
  code=0
  "$PROGRAM" < in > /dev/full 2> err || code=$?
  [ "$code" = 1 ]
  grep -q '^error: output ' err
fi

# Input that can't be read isn't taken for empty.
code=0
"$PROGRAM" < . > out 2> err || code=$?
[ "$code" = 1 ]
[ ! -s out ]
grep -q '^error: input ' err
