#!/bin/sh
# A replay saves the same plan to an ordinary file, a link, a pipe, an open descriptor or standard
# output, and a link stays a link.
set -e

cp "$(dirname "$0")/../examples/department.site" site
replay() { "$PROGRAM" site --days 4 --plan "$1"; }

replay file > report
ln -s target link
replay link | cmp - report
test -L link
cmp file target

mkfifo pipe
timeout 60 cat pipe > piped &
replay pipe | cmp - report
wait
cmp file piped

replay /dev/fd/3 3> descriptor | cmp - report
cmp file descriptor

replay /dev/stdout | grep "$(printf '\t')" | cmp - file
