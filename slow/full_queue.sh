#!/bin/sh
# Fills the queue to its limit for each script, which takes a few minutes. Run it in an empty
# folder, with the built server's path in PROGRAM and a free port in PORT.
set -e
tests="$(dirname "$0")/../test"
DATA=busy_rig "$tests/busy_rig.py" 10000
DATA=last_moment "$tests/last_moment.py" 9997
"$tests/many_cancels.py" 10000 100
