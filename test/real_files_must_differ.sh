#!/bin/sh
# A real night's files may be links or pipes, but no two may lead to one place.
set -e

cp "$(dirname "$0")/../examples/department.site" site
printf 'day 2027-01-01\r\nmail 0-9 5000\r\n' > reads
exits_with() {
  code=0
  "$PROGRAM" site --reads reads --state "$2" --plan "$3" > report 2> errors || code=$?
  test $code = "$1"
}

ln -s target link
ln site hard
exits_with 2 link target
exits_with 2 target link
exits_with 2 state hard
exits_with 1 site/state plan
test ! -e target -a ! -e state

exits_with 0 link plan
test -L link -a -s target -a ! -s errors
cat reads | "$PROGRAM" site --reads /dev/stdin --state state --plan other | cmp - report
cmp plan other
cmp state target

echo 'day 2027-01-02' > reads
exits_with 0 link plan
test -L link -a ! -s errors
