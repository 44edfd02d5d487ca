#!/bin/sh
# Builds programs that add this package as a user would, and checks what they print. A test inside
# the package can print things that such a program can't.
set -eu

package=$PWD
program=$(mktemp -d)
trap 'rm -rf "$program"' EXIT
cd "$program"
stet new . tool empty > /dev/null
stet add "$package" local/heartbeats > /dev/null

cat > src/main.stet <<'STET'
import local/heartbeats { Link, Rates }

fn main() {
  now = Clock.monotonic()
  rates = Rates { send_interval: 100ms, receive_interval: 100ms, misses: 3 }
  var unsigned = Link.new(1, rates, now), peer = Link.new(2, rates, now)
  Console.print("{unsigned.status()}")
  Log.line("{unsigned.status()}")

  _ = unsigned.receive(peer.tick(now, 0).packet else never, now)
  _ = unsigned.set_rates(Rates { ..rates, misses: 5 }, now)
  Console.print("{unsigned.status()}")

  var signed = Link.new_signed(1, rates, now, [u8(1); 32], "a", "b")
  Console.print("{signed.status()}")
  _ = signed.set_key([u8(2); 32], now)
  Console.print("{signed.status()}")
}
STET

pace='Pace { interval: 100ms, misses: 3 }'
rates='Rates { send_interval: 100ms, receive_interval: 100ms, misses: 5 }'
new="state: down, outgoing: $pace, incoming: none, unconfirmed: none"

stet run src/main.stet > printed 2> logged || { cat logged; exit 1; }
echo "Status { $new }" | diff - logged
diff - printed <<LINES
Status { $new }
Status { state: connecting, outgoing: $pace, incoming: some($pace), unconfirmed: some($rates) }
Status { $new, keys: [72cd6e84] }
Status { $new, keys: [72cd6e84, 75877bb4] }
LINES

# README.md's first program prints what the page says that it does.
block() { sed -n "/^\`\`\`$1\$/,/^\`\`\`\$/p" "$package/README.md" | sed '1d;$d'; }
block stet > src/main.stet
stet run src/main.stet > printed 2> logged || { cat logged; exit 1; }
block text | diff - printed
