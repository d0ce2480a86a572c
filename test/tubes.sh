#!/bin/sh
# The replay's pixel tests, which are run from here for the reason that pixels.sh gives.
exec stet test --browser --scripts site/src/tubes.tests
