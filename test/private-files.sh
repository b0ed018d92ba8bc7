#!/usr/bin/env bash
# The machine's other users can't read or change the data, whatever the operator's umask is.
set -eu

umask 000
exec 3< <(exec "$PROGRAM" --listen "127.0.0.1:$PORT" --data data --tests disk)
server=$!
trap 'kill "$server"; wait' EXIT
read -r -t 30 _listening <&3

test "$(stat -c %a data)" = 700
test "$(stat -c %a data/* | sort -u)" = 600
