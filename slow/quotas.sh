#!/bin/sh
# Runs test/quotas.py with every quota full at once, which takes minutes. Set PROGRAM to the built
# server's absolute path, and PORT to a free port.
set -e
script=$(cd "$(dirname "$0")/../test" && pwd)/quotas.py
folder=$(mktemp -d)
trap 'rm -r "$folder"' EXIT
cd "$folder"
FULL=1 "$script"
