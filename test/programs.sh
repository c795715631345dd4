#!/bin/sh
# Builds and runs each program in tests/programs/. They're tests of size, memory and time, which need
# optimized code. A .stet file that's directly in test/ would run without it.
. test/shared/setup.sh

status=0
for program in tests/programs/*.stet; do
  if ! { stet build "$program" -o "$folder/program" && "$folder/program"; }; then
    echo "$program failed" >&2
    status=1
  fi
done

exit $status
