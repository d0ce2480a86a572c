#!/bin/sh
# Runs every pixel test. They start a helper, which only --scripts allows, so they're marked
# browser_only() and a plain `stet test` can still pass. They run side by side to save time.
for tests in views/floor views/countdown tubes; do
  stet test --browser --scripts "site/src/$tests.tests" &
  runs="$runs $!"
done

status=0
for run in $runs; do wait "$run" || status=1; done
exit $status
