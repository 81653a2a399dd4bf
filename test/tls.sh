#!/bin/bash
# With a certificate, the built relay serves its callers over TLS.
set -e
if ! command -v openssl >/dev/null; then
  echo "there's no openssl" >"$SKIP_FILE"
  exit 0
fi

openssl req -x509 -newkey ec -pkeyopt ec_paramgen_curve:P-256 -nodes -days 1 -subj /CN=relay \
  -keyout key.pem -out certificate.pem 2>/dev/null
echo "north/hill/a 1 token-of-hill-a-0123456789" >tokens
echo "tess 2 token-of-tess-0123456789" >>tokens

mkfifo output
timeout 60 "$PROGRAM" --listen "127.0.0.1:$PORT" --tokens tokens \
  --certificate certificate.pem --key key.pem >output &
relay=$!
trap 'kill $relay; wait $relay' EXIT
read -r _ <output

dial() {
  timeout 30 openssl s_client -quiet -verify_return_error -CAfile certificate.pem \
    -connect "127.0.0.1:$PORT"
}

reply=$(printf 'HELLO token-of-tess-0123456789\nSTATUS north/hill/b\nBYE\n' | dial)
test "$reply" = "$(printf 'OK\nERR unknown\nERR bad')"

# The robot is written to on descriptor 3 and read on 4, and the technician on 5 and 6.
mkfifo to_robot from_robot to_tess from_tess
dial <to_robot >from_robot &
exec 3>to_robot 4<from_robot
echo "HELLO token-of-hill-a-0123456789" >&3
read -r kind _ <&4
test "$kind" = WELCOME

# Reads the robot's frames up to one of this kind, and answers any pings before it.
await() {
  while read -r kind number _ <&4; do
    if [ "$kind" = "$1" ]; then return; fi
    if [ "$kind" = PING ]; then echo PONG >&3; fi
  done
  false
}

await QUIET
await QUIET

# The kernel sends it no probes, as in keepalive.sh.
if command -v ss >/dev/null; then
  sleep 1
  minutes=$(ss -tno "sport = :$PORT" | sed -n 's/.*keepalive,\([0-9]*\)min.*/\1/p')
  test "$minutes" -gt $((8 * 60))
fi

# A session carries bytes both ways, and ends cleanly.
dial <to_tess >from_tess &
tess=$!
exec 5>to_tess 6<from_tess
printf 'HELLO token-of-tess-0123456789\nCONNECT north/hill/a\nhello\n' >&5
await DATA
read -r line <&4
test "$line" = hello
printf 'DATA %s 4\nbye\nCLOSE %s\n' "$number" "$number" >&3
test "$(cat <&6)" = "$(printf 'OK\nCONNECTED\nbye')"
wait $tess
