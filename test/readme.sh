#!/bin/bash
# Plays the conversation in README.md against the built server. The test runner sets PROGRAM and PORT.
set -e
readme=$(dirname "$0")/../README.md

TOKENS=dana:change-this-to-a-random-token "$PROGRAM" --listen "127.0.0.1:$PORT" > ready &
pid=$!
trap 'kill "$pid" 2> /dev/null || true' EXIT
for _ in $(seq 300); do
  [ -s ready ] && break
  sleep 0.1
done

sed -n '/^```$/,/^```$/{/^```$/!p}' "$readme" > conversation
grep -q '^> COMMIT' conversation
exec 3<> "/dev/tcp/127.0.0.1/$PORT"
while read -r line; do
  if [[ $line == '> '* ]]; then
    printf '%s\n' "${line#> }" >&3
  else
    read -r -t 30 reply <&3
    [ "$reply" = "$line" ] || { echo "expected '$line', but got '$reply'"; exit 1; }
  fi
done < conversation

kill "$pid"
wait "$pid"
