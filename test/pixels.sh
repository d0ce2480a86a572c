#!/bin/sh
# The pixel tests start a helper, which only --scripts allows. They're marked browser_only() and run
# from here, so that a plain `stet test` can still pass.
exec stet test --browser --scripts site/src/views/floor.tests
