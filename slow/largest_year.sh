#!/bin/sh
# The largest year that the limits allow, which takes about seven minutes. Run it from the project's
# top, once the program is built.
set -e
top=$PWD
work=$(mktemp -d)
trap 'rm -rf "$work"' EXIT
cd "$work"
export EMPLOYEES=5000 SPREAD=10 TAXES=20 PAY_RUNS=200
export PROGRAM="${PROGRAM:-$top/tmp/main}" PORT="${PORT:-8791}" DATA="$work/data"
"$top/kit/bin/with-database" "$top/test/large_year.py"
