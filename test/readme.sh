#!/bin/sh
# Follows README.md as a newcomer would, in a copy of the project where nothing has been built.
set -eu

fresh=$(mktemp -d)
trap 'rm -rf "$fresh"' EXIT
tar -c --exclude=.git --exclude=dist --exclude=target --exclude=tmp . | tar -x -C "$fresh"
cd "$fresh"

fail() {
  echo "README.md: $1" >&2
  exit 1
}

# Outside the example programs, an indented line is a command, or a line that the last one prints.
sed -n '/^```rust$/,/^```$/d; s/^    //p' README.md > shown
while IFS= read -r line; do
  case $line in
    "stet "* | "cargo "*) sh -c "$line" < /dev/null > printed || fail "this failed: $line" ;;
    *) grep -qxF -e "$line" printed || fail "this wasn't printed: $line" ;;
  esac
done < shown

cargo run --quiet --manifest-path hosts/rust/Cargo.toml -- hosts/rust/notes.csv \
  --harvest 165,345 --lean 346-110:25 > printed
test "$(tail -n 1 printed)" = "Leave 17 kg." || fail "the caller doesn't end with 17 kg"

# The example programs get a crate of their own, with the dependency that README.md gives.
mkdir -p src/bin
awk '/^```$/ { file = "" } file { print > file } /^```rust$/ { file = "src/bin/line_" NR ".rs" }' README.md
cat > Cargo.toml << END
[package]
name = "example"
version = "0.1.0"
edition = "2021"

[dependencies]
$(grep -o 'stet_hive = {[^}]*}' README.md)
END
for example in src/bin/*.rs; do
  name=$(basename "$example" .rs)
  cargo run --quiet --bin "$name" > printed || fail "the example program at $name failed"
done
cargo doc --quiet || fail "cargo doc failed"
