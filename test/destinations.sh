#!/bin/sh
# An ordinary file is written beside the replay, and anything else in turn with it. Both get the
# same plan, and a link stays a link.
set -e

cp "$(dirname "$0")/../examples/department.site" site
replay() { "$PROGRAM" site --days 4 --plan "$1"; }

replay file > report
ln -s target link
replay link | cmp - report
test -L link
cmp file target

mkfifo pipe
timeout 60 cat pipe > piped &
replay pipe | cmp - report
wait
cmp file piped

replay /dev/fd/3 3> descriptor | cmp - report
cmp file descriptor

replay /dev/stdout | grep "$(printf '\t')" | cmp - file

code=0
replay out > out 2> errors || code=$?
test $code = 2
grep -q 'would overwrite the report' errors
