#!/bin/sh
# Runs the tests that measure screenshots, which plain `stet test` leaves out.
exec stet test --scripts --browser site/src/views/legibility.tests
