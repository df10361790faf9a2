#!/bin/sh
# Follows README.md as a newcomer would, in a copy of the project where nothing has been built.
set -eu

fresh=$(mktemp -d)
trap 'rm -rf "$fresh"' EXIT
tar -c --exclude=.git --exclude=dist --exclude=target --exclude=tmp . | tar -x -C "$fresh"
cd "$fresh"

stet release hive.stet --lib rust -o dist/rust
cargo run --manifest-path hosts/rust/Cargo.toml -- hosts/rust/notes.csv \
  --harvest 165,345 --lean 346-110:25 > printed
test "$(tail -n 1 printed)" = "Leave 17 kg."
