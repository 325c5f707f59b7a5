#!/bin/sh
# Answers the Screenshots port of legibility.tests.
exec python3 test/screenshots.py
