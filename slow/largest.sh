#!/bin/sh
# Runs test/largest.py with as many nodes as fit. Build the program first, as README.md says.
set -e
project=$(cd "$(dirname "$0")/.." && pwd)
folder=$(mktemp -d)
trap 'rm -r "$folder"' EXIT
cd "$folder"
PROGRAM="${PROGRAM:-$project/tmp/main}" PORT="${PORT:-19870}" "$project/test/largest.py" --all-nodes
echo passed
