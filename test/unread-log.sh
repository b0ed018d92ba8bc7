#!/usr/bin/env bash
# The built server goes on serving, and stops cleanly, when its log is a pipe that nobody reads.
# These bad lines log 3 MB, which is more than the pipe and the server's own buffer hold.
set -eu

mkfifo log
exec 5<>log
exec 4< <(exec "$PROGRAM" --listen "127.0.0.1:$PORT" --data data --tests disk 2>log)
server=$!
trap 'kill "$server" 2>/dev/null || true; wait' EXIT
read -r -t 30 _listening <&4

expect_reply() {
  exec 3<>"/dev/tcp/127.0.0.1/$PORT"
  echo "$1" >&3
  read -r -t 30 reply <&3
  exec 3>&-
  test "$reply" = "$2"
}

junk=$(printf '\001%.0s' {1..1000})
for _ in {1..1000}; do expect_reply "$junk" 'ERR bad'; done
expect_reply 'RESULT S1 disk FAIL a' 'OK 1'

kill "$server"
wait "$server"

first=$(timeout 30 grep -m 1 ^refused <&5)
test "$first" = "refused a line error=\"ERR bad\" client=\"127.0.0.1\" line=\"${junk//?/%01}\""
