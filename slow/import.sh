#!/bin/sh
# Adds the package to a new project, which rules out panics for an item type of its own. An importer
# has no saved proofs, so this can fail where `stet prove` here passes. It takes about two minutes.
set -eu

package=$(pwd)
folder=$(mktemp -d)
trap 'rm -rf "$folder"' EXIT
stet new "$folder/user" tool empty
cd "$folder/user"
stet add "$package" home/uplink

cat > src/main.stet <<'END'
must not panic

import home/uplink { Settings, Uplink }
import home/uplink/wire { Header }

fn main() -> u8 {
  var queue = Uplink<u16>.new(Settings { devices: 4, favorite: 2, overhead: 10, cells: true })
  queue.set_rate(5_000_000)
  _ = queue.enqueue(0s, Header { flow: 1, size: 100, kind: :droppable_data }, 1, device: 2)
  if queue.dequeue(1s) is :empty { 1 } else { 0 }
}
END
stet prove
