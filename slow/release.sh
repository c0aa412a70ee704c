#!/bin/sh
# Releases programs that use the package, from a new project that adds it as README.md says. That
# takes several minutes, so the gate doesn't run this. Run it after a change to the code or a claim.
#
# `stet add` leaves proofs/found behind, so a user's release searches for each proof again, and
# fails if a search runs out. A step or a claim that's marked "Release hint" is only there to keep
# such a search short. The gate passes without it, so don't delete it. Keep its comment too, which
# stops `stet prove --prune` from deleting a step.
set -eu

package=$(cd "$(dirname "$0")/.." && pwd)
scratch=$(mktemp -d)
trap 'rm -rf "$scratch"' EXIT

# A user's machine has none of the proofs that this one has found.
export STET_CACHE="$scratch/cache"

cd "$scratch"
stet new player tool empty
cd player
stet add "$package" museum/playback

# Releases the program that's on standard input, runs it, and keeps what it prints.
release() {
  echo "== Releasing $1"
  cat > src/main.stet
  stet release
  out/main > "$scratch/printed"
}

awk '/^```/ { inside = /stet/; next } inside' "$package/README.md" | release "README.md's example"
sort -o "$scratch/printed" "$scratch/printed"
diff - "$scratch/printed" <<END
track 0 plays 1500000 bytes from 0
track 0 plays 1500000 bytes from 1500000
track 1 plays 125000 bytes from 0
track 1 plays 125000 bytes from 125000
END

release "a program that only runs a round" <<END
import museum/playback { Volume }

fn main() {
  var volume = Volume.new(playback.desktop_disk())
  _ = volume.run_round((_, _) => {})
}
END

sed 's|^import playback|import museum/playback|' "$package/demo/main.stet" | release "the demo"
grep -F "10 galleries played 195,960,000 bytes." "$scratch/printed"

# A release proves the claims of the calls that a program makes, and those of a round again for each
# `deliver`. So this one makes every call, with deliveries that are kept, and one that waits.
release "a program that makes every call" <<END
import tasks
import museum/playback { Settings, Volume }

fn main() {
  var volume = Volume.new(playback.desktop_disk(), Settings { round: 100ms, pace: :worst })
  volume.set_upload_reserve(40ms)
  upload = volume.create("chime", 6, 20)
  _ = volume.write(upload, "abcdef")
  var played = List<u8>()
  while not volume.is_ready("chime") {
    _ = volume.run_round((_, bytes) => played.extend(bytes))
  }

  show = volume.play("chime", is_looping: true)
  volume.pause(show)
  volume.jump(show, 100ms)
  volume.resume(show)
  volume.set_looping(show, false)
  Console.print("{volume.promised()} and {volume.upload_reserve()} of each round are taken")
  while volume.is_playing(show) {
    if volume.status(show) is some(status) { Console.print("at {status.position}") }
    _ = volume.run_round((_, bytes) => {
      played.extend(bytes)
      _ = tasks.sleep(1ms)
    })
  }

  if volume.info("chime") is some(info) { Console.print("it has {info.size} bytes") }
  _ = volume.stop(show)
  for name in volume.names() { volume.remove(name) }
  Console.print("played {played.utf8_lossy()}, and left {volume.free_bytes()} bytes free")
}
END
grep -F "played cdef, and left 301465600000 bytes free" "$scratch/printed"
for call in $(sed -n 's/^pub fn Volume\(\.[a-z_]*(\).*/\1/p' "$package/playback.stet"); do
  grep -qF "$call" src/main.stet || { echo "That program has to call Volume$call) too."; exit 1; }
done

echo "Each program was released."
