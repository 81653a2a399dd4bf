#!/bin/bash
# A reset means something that a close doesn't, and only real sockets tell the two apart.
set -e
for caller in a b c; do echo "north/$caller/a 1 token-of-$caller-0123456789"; done >tokens
echo "tess 2 token-of-tess-0123456789" >>tokens
mkfifo output
timeout 60 "$PROGRAM" --listen "127.0.0.1:$PORT" --tokens tokens --grace 10m --cycle 1s >output &
relay=$!
trap 'kill $relay; wait $relay' EXIT
read -r _ <output

# A robot is on descriptor 3, and the technician on 4.
sign_in_robot() {
  exec 3<>"/dev/tcp/127.0.0.1/$PORT"
  echo "HELLO token-of-$1-0123456789" >&3
}

sign_in_tess() {
  exec 4<>"/dev/tcp/127.0.0.1/$PORT"
  echo "HELLO token-of-tess-0123456789" >&4
  read -r _ <&4
}

# Reads the robot's frames up to one of this kind, and answers any pings before it.
await() {
  while read -r kind number _ <&3; do
    if [ "$kind" = "$1" ]; then return; fi
    if [ "$kind" = PING ]; then echo PONG >&3; fi
  done
  false
}

# Prints how soon this farm's robot should be back, once the relay has missed it.
back_in() {
  reason=arriving
  while [ "$reason" = arriving ]; do
    echo "STATUS north/$1/a" >&4
    read -r _ reason time <&4 || return
  done
  echo "$time"
}

open_session() {
  sign_in_tess
  echo "CONNECT north/c/a" >&4
  await OPEN
  read -r reply <&4
  test "$reply" = CONNECTED
}

# A robot that hangs up is expected at its next turn.
sign_in_tess
sign_in_robot a
await PING
exec 3>&-
test "$(back_in a)" -le 1000

# A reset may be the router's, so the robot is expected only after it has waited out the grace.
# Closing with the rest of the welcome unread sends one.
sign_in_robot b
await WELCOME
exec 3>&-
test "$(back_in b)" -gt $((9 * 60 * 1000))

# A session that the robot ends is closed.
sign_in_robot c
await QUIET
await QUIET
open_session
echo "CLOSE $number" >&3
cat <&4

# One whose robot is lost is reset, so that the technician can tell it's unfinished.
open_session
exec 3>&-
LC_ALL=C cat <&4 2>&1 | grep -q reset

# So is one whose relay is killed. `timeout` has put the relay in a process group of its own.
sign_in_robot c
await QUIET
open_session
trap - EXIT
kill -KILL -- -$relay
LC_ALL=C cat <&4 2>&1 | grep -q reset
