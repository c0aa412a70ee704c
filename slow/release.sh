#!/bin/sh
# Releases programs that use the package, from a new project that adds it as README.md says. That
# takes several minutes, so the gate doesn't run this. Run it after a change to the code or a claim.
set -eu

package=$(cd "$(dirname "$0")/.." && pwd)
scratch=$(mktemp -d)
trap 'rm -rf "$scratch"' EXIT

# A user's machine has none of the proofs that this one has found.
export STET_CACHE="$scratch/cache"

cd "$scratch"
stet new player tool empty
cd player
stet add "$package" museum/playback

# Releases the program that's on standard input, runs it, and keeps what it prints.
release() {
  echo "== Releasing $1"
  cat > src/main.stet
  stet release
  out/main > "$scratch/printed"
}

awk '/^```/ { inside = /stet/; next } inside' "$package/README.md" | release "README.md's example"
sort -o "$scratch/printed" "$scratch/printed"
diff - "$scratch/printed" <<END
track 0 plays 1500000 bytes from 0
track 0 plays 1500000 bytes from 1500000
track 1 plays 125000 bytes from 0
track 1 plays 125000 bytes from 125000
END

release "a program that only runs a round" <<END
import museum/playback { Volume }

fn main() {
  var volume = Volume.new(playback.desktop_disk())
  _ = volume.run_round((_, _) => {})
}
END

sed 's|^import playback|import museum/playback|' "$package/demo/main.stet" | release "the demo"
grep -F "10 galleries played 195,960,000 bytes." "$scratch/printed"

echo "Each program was released."
