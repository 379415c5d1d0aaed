#!/bin/bash
# Stands in for a lighting desk. Until it's stopped, it sends universe 1 to PORT on this machine ten
# times a second, with channel 1 at LEVEL.
usage='usage: demo/desk.sh PORT LEVEL'
port=${1:?$usage}
level=${2:?$usage}

# Each of these writes escapes for printf.
bytes() { printf '\\x%02x' "$@"; }
zeros() { printf '\\x00%.0s' $(seq "$1"); }

# The three layers of an E1.31 data packet, with the count in the middle of the second.
root="$(bytes 0 16 0 0)ASC-E1.17$(zeros 3)$(bytes 0x70 111 0 0 0 4)light-hold-demo1"
before_count="$(bytes 0x70 89 0 0 0 2)demo$(zeros 60)$(bytes 100 0 0)"
after_count=$(bytes 0 0 1)
dmp=$(bytes 0x70 12 2 0xa1 0 0 0 1 0 2 0 "$level")

for ((count = 0; ; count = (count + 1) % 256)); do
  # Without dd, printf would end the datagram at any byte that looks like a newline.
  printf '%b' "$root$before_count$(bytes $count)$after_count$dmp" |
    dd obs=512 2>/dev/null >"/dev/udp/127.0.0.1/$port"
  sleep 0.1
done
