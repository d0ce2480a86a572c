#!/bin/sh
# site/src/helpers/screenshots.tests says why the pixel tests are run from scripts.
exec stet test --browser --scripts site/src/views/floor.tests
