#!/bin/sh
# Runs each script here on a new build, in an empty folder. Start it from the project's top.
set -e
stet build
export PROGRAM="$PWD/tmp/main" PORT="${PORT:-18080}"
export URL="http://127.0.0.1:$PORT"
for script in slow/*.stet; do
  stet build "$script" -o tmp/script
  rm -rf tmp/slow && mkdir tmp/slow
  (cd tmp/slow && ../script)
done

rm -rf tmp/slow
