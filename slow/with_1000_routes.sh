#!/bin/sh
# The largest layouts with as many routes as are allowed. It takes about 9 minutes, and needs what
# the scripts in test/ are given: PROGRAM, PORT, URL and an empty database in DATABASE_URL.
set -e
"$(dirname "$0")/../test/largest.py" --full
"$(dirname "$0")/../test/many_searches_in_a_call.py" --full
