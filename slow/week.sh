#!/bin/sh
# Runs test/load.py on a whole week's quota, which takes over a minute.
set -e
cd "$(dirname "$0")/.."
project=$PWD
stet build
folder=$(mktemp -d)
trap 'rm -rf "$folder"' EXIT
cd "$folder"
DAYS=7 PROGRAM="$project/tmp/main" PORT="${PORT:-7401}" python3 "$project/test/load.py"
