#!/bin/sh
# Runs test/questions.py on more games than the gate has time for. Run `stet build` first.
PROGRAM="${PROGRAM:-tmp/main}" exec "$(dirname "$0")/../test/questions.py" 100
