import ./samples { small_disk }

test "zones follow one another from the outer edge" {
  geometry = Geometry.new(small_disk())
  expect geometry.timing.tracks == 102
  expect geometry.zones.map(zone => (zone.first_track, zone.first_sector, zone.sectors()))
    == [(0, 0, 3000), (30, 3000, 2600), (82, 5600, 400)]
}

test "the stated timing, worked by hand" {
  geometry = Geometry.new(small_disk())
  timing = geometry.timing

  // One sector under the arm: settling, a whole turn, and the sector.
  expect timing.worst_time(0, Span { zone: geometry.zones[0], offset: 0, count: 1 })
    == 2000 + 10_000 + 100

  // 60 sectors can touch three tracks of 50. These start on track 32, 22 or 68 tracks away.
  span = Span { zone: geometry.zones[1], offset: 145, count: 60 }
  expect (span.first_sector(), span.first_track(), span.last_track()) == (3145, 32, 34)
  expect timing.worst_time(10, span) == 2000 + 22 * 30 + 10_000 + 60 * 200 + 2 * 1000
  expect timing.worst_time(100, span) == 2000 + 68 * 30 + 10_000 + 60 * 200 + 2 * 1000
}

fn with_zones(zones: [(Int, Int)]) -> DiskModel {
  DiskModel {
    ..small_disk(),
    zones: zones.map(((tracks, sectors_per_track)) => ZoneModel { tracks, sectors_per_track }),
  }
}

test "an impossible data sheet is refused" {
  expect Geometry.new(with_zones([])) fails :no_zones
  expect Geometry.new(with_zones([(5, 5), (0, 5)])) fails :empty_zone(1)
  expect Geometry.new(with_zones([(5, -1)])) fails :empty_zone(0)
  expect Geometry.new(with_zones([(5, 5), (5, 6)])) fails :faster_inside(1)
  expect Geometry.new(with_zones([(1 << 20, 1 << 20)])) succeeds
  expect Geometry.new(with_zones([(1 << 20, 1 << 20), (1, 1)])) fails :too_large
  expect Geometry.new(with_zones([(Int.max_value(), Int.max_value())])) fails :too_large
  expect Geometry.new(DiskModel { ..small_disk(), rotation: 0s }) fails :bad_timing
  expect Geometry.new(DiskModel { ..small_disk(), settle: -1us }) fails :bad_timing
  expect Geometry.new(DiskModel { ..small_disk(), stroke: 1001ms }) fails :bad_timing
}
