#!/bin/sh
# Runs test/largest.py with as many transfers as the store takes, first at the line's speed and then
# at their own. That takes about seven minutes.
# Usage: slow/full_store.sh PROGRAM [PORT]
set -e
PROGRAM=$(realpath "$1")
PORT=${2:-18080}
export PROGRAM PORT
largest=$(realpath "$(dirname "$0")/../test/largest.py")
folder=$(mktemp -d)
trap 'rm -r "$folder"' EXIT
cd "$folder"
"$largest" 9799
DATA=own-speeds "$largest" 9799 own-speeds
