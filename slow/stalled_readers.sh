#!/bin/sh
# Runs test/stalled_readers.py for longer than a reply may take. Set PROGRAM to the server and PORT
# to a free port.
exec "$(dirname "$0")/../test/stalled_readers.py" 70
