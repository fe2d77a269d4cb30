#!/bin/sh
# Runs test/full_interval.py with the longest tags, and with totals over nearly a whole quota.
exec "$(dirname "$0")/full_interval.py" tagged
