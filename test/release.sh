#!/bin/sh
# Adds the package to a new program, as README.md says to, and releases that program. Its release
# proves the package's claims again for its own type of kind, without the proofs saved here.
set -eu

package=$PWD
work=$(mktemp -d)
trap 'rm -rf "$work"' EXIT

stet new "$work/app" tool empty
cd "$work/app"
stet add "$package" field/unseen

cat > src/main.stet <<'END'
import field/unseen { Survey }

fn main() {
  var crash_hashes = Survey<u64>.new()
  crash_hashes.observe_session([1, 2])
  Console.print("{crash_hashes.richness()}")
}
END

stet release
test "$(out/main)" = 2
