#!/bin/sh
# Runs test/board_function.py with readers that pause for up to eight minutes. Build the program
# first, as README.md says.
set -e
project=$(cd "$(dirname "$0")/.." && pwd)
PROGRAM="${PROGRAM:-$project/tmp/main}" PORT="${PORT:-19871}" \
  "$project/test/board_function.py" --long-pauses
echo passed
