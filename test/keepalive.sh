#!/bin/bash
# The kernel must not probe a robot's idle connection, or every test of a silence would pass.
set -e
if ! command -v ss >/dev/null; then
  echo "there's no ss" >"$SKIP_FILE"
  exit 0
fi

echo "north/hill/a 1 token-of-hill-a-0123456789" >tokens
mkfifo output
timeout 60 "$PROGRAM" --listen "127.0.0.1:$PORT" --tokens tokens --shortest 1h >output &
relay=$!
trap 'kill $relay; wait $relay' EXIT
read -r _ <output

exec 3<>"/dev/tcp/127.0.0.1/$PORT"
echo "HELLO token-of-hill-a-0123456789" >&3
read -r _ <&3
sleep 1 # The timer shows once the welcome has been acknowledged.
minutes=$(ss -tno "sport = :$PORT" | sed -n 's/.*keepalive,\([0-9]*\)min.*/\1/p')
test "$minutes" -gt $((8 * 60))
