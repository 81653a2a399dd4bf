#!/bin/sh
# With a certificate, the built relay serves its callers over TLS.
set -e
if ! command -v openssl >/dev/null; then
  echo "there's no openssl" >"$SKIP_FILE"
  exit 0
fi

openssl req -x509 -newkey ec -pkeyopt ec_paramgen_curve:P-256 -nodes -days 1 -subj /CN=relay \
  -keyout key.pem -out certificate.pem 2>/dev/null
echo "tess 2 token-of-tess-0123456789" >tokens

mkfifo output
timeout 60 "$PROGRAM" --listen "127.0.0.1:$PORT" --tokens tokens \
  --certificate certificate.pem --key key.pem >output &
relay=$!
trap 'kill $relay; wait $relay' EXIT
read -r _ <output

reply=$(printf 'HELLO token-of-tess-0123456789\nSTATUS north/hill/a\nBYE\n' |
  openssl s_client -quiet -verify_return_error -CAfile certificate.pem -connect "127.0.0.1:$PORT")
test "$reply" = "$(printf 'OK\nERR unknown\nERR bad')"
