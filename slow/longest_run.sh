#!/bin/sh
# The full river, with one run that visits every home. It takes about two minutes.
LONG_RUN=5000 exec python3 "$(dirname "$0")/../test/full_river.py"
