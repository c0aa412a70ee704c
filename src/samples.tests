// Disks that several modules' tests share.
import ./geometry { DiskModel, ZoneModel }

// A disk of 6,000 sectors, with numbers that are easy to work by hand. The arm crosses a track in
// 30us, and a sector passes in 100us, 200us or 500us.
pub fn small_disk() -> DiskModel {
  DiskModel {
    zones: [
      ZoneModel { tracks: 30, sectors_per_track: 100 },
      ZoneModel { tracks: 52, sectors_per_track: 50 },
      ZoneModel { tracks: 20, sectors_per_track: 20 },
    ],
    rotation: 10ms,
    settle: 2ms,
    stroke: 3060us,
    track_switch: 1ms,
  }
}

// Bytes that differ from place to place, and from one seed to another.
pub fn contents(size: Size, seed: Int) -> List<u8> {
  List.filled_by(size, at => u8((at + at / 251 + seed * 37) % 251))
}
