#!/bin/sh
# However --plan leads to a state or to the report's file, a replay or a real night is refused and
# changes nothing. Other files, and standard output itself, still get the plan.
set -e

cp "$(dirname "$0")/../examples/department.site" site
cp "$(dirname "$0")/before_new_volumes.state" older
printf 'day 2027-01-01\nmail 0-9 5000\n' > reads
replay() { "$PROGRAM" site --days 2 --budget 50 --plan "$1"; }
night() { rm -f state; "$PROGRAM" site --reads reads --state state --plan "$1"; }

night plan > report
mv state newer
head -n 1 newer > damaged
mkdir folder

for target in newer older damaged report; do
  ln -f $target hard
  ln -sf $target link
  ln -sf ../link folder/link
  cp $target kept
  cp report kept_report
  if [ $target = report ]; then lost='the report'; else lost='a state'; fi
  for name in $target "$PWD/$target" folder/../$target hard link folder/link /dev/fd/3; do
    for run in replay night; do
      code=0
      $run "$name" >> report 2> errors 3>> $target || code=$?
      if [ $code != 2 ]; then echo "$run --plan $name, for $target, exits with $code"; exit 1; fi
      grep -q "would overwrite $lost" errors
      cmp kept $target
      cmp kept_report report
      test ! -e state
    done
  done
done

code=0
replay out > out 2> errors || code=$?
test $code = 2
grep -q 'would overwrite the report' errors

for run in replay night; do
  $run plan > report
  for contents in '' 'tierplan state' 'tierplan statement\n'; do
    printf "$contents" > other
    $run other | cmp - report
    cmp other plan
  done

  sort plan report > both
  for name in /dev/stdout /dev/fd/1; do
    $run $name > printed
    sort printed | cmp - both
    $run $name | sort | cmp - both
  done

  $run /dev/null > /dev/null
done
