#!/bin/sh
# Fills the queue to its limit, which takes about two minutes. Run it in an empty folder, with the
# built server's path in PROGRAM and a free port in PORT.
set -e
exec "$(dirname "$0")/../test/busy_rig.py" 10000
