#!/usr/bin/env bash
# The built server goes on serving when the pipe that it prints to has no reader. A scene can't show
# this, since there any print to a closed pipe ends the program.
set -eu

exec 4> >(true)
wait $!

"$PROGRAM" --listen "127.0.0.1:$PORT" --data data --tests disk >&4 &
server=$!
trap 'kill "$server"; wait' EXIT

until { exec 3<>"/dev/tcp/127.0.0.1/$PORT"; } 2>/dev/null; do
  kill -0 "$server"
  sleep 0.1
done

echo 'RESULT S1 disk FAIL a' >&3
read -r -t 30 reply <&3
test "$reply" = 'OK 1'
