#!/bin/sh
# Runs test/largest.py with nearly the full quota of jobs, which takes minutes. Set PROGRAM to the built
# server's absolute path, and PORT to a free port.
set -e
script=$(cd "$(dirname "$0")/../test" && pwd)/largest.py
folder=$(mktemp -d)
trap 'rm -r "$folder"' EXIT
cd "$folder"
JOBS=497000 "$script"
