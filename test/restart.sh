#!/bin/bash
# Checks that the built server keeps a pattern through a kill, and stops cleanly on SIGTERM.
set -e
trap 'kill "$pid" 2> /dev/null || true' EXIT

dial() { exec 3<> "/dev/tcp/127.0.0.1/$PORT"; }

launch() {
  "$PROGRAM" --listen "127.0.0.1:$PORT" &
  pid=$!
  for _ in $(seq 300); do
    if (dial) 2> /dev/null; then break; fi
    sleep 0.1
  done
  dial
  read -r -t 30 _greeting <&3
}

# Sends the line $1. The last line of the reply, which is left in $reply, has to match the glob $2.
say() {
  echo "$1" >&3
  while IFS= read -r -t 30 reply <&3 && [[ $reply == ' '* ]]; do :; done
  [[ $reply == $2 ]] || { echo "'$1' gave '$reply'"; exit 1; }
}

launch
say 'new S/M Hat' 'OK Started Hat.*'
key=${reply##* }
say 'piece Brim' 'OK *'
say 'cast on 80/90' 'OK *'
say 'round [k2, p2] to end' 'REPAIR *'
kill -KILL "$pid"
wait "$pid" || true

launch
say "open $key" 'OK Hat, in sizes S/M.'
say 'status' 'REPAIR *'
say 'pick 1' 'OK Brim, 2 steps: 80/88 sts live.'
kill -TERM "$pid"
wait "$pid"
