// What refusals say when they're printed.

import playback { DiskModel, Settings, Volume, ZoneModel }
import ./helpers { refusal, store }

test "a refused call says why" {
  var volume = Volume.new(playback.desktop_disk())
  store(edit volume, "film", "AAAA", 1000)
  audio = volume.create("audio", 4, 1000)
  expect refusal(() => { _ = volume.play("captions") }) == "no file is named captions"
  expect refusal(() => { _ = volume.play("audio") }) == "audio is still being uploaded"
  expect refusal(() => { _ = volume.play("film", position: 1s) })
    == "that position is outside the playback"

  show = volume.play("film")
  expect refusal(() => volume.remove("film")) == "the file is playing"
  expect volume.stop(show)
  expect refusal(() => volume.pause(show)) == "the playback has ended"

  volume.remove("audio")
  expect refusal(() => { _ = volume.write(audio, "AAAA") })
    == "the upload was canceled, since its file was removed"
  expect refusal(() => volume.set_upload_reserve(501ms))
    == "the upload reserve must be from zero to a whole round"
}

fn setup_refusal(settings: Settings, model: DiskModel) -> Text {
  refusal(() => { _ = Volume.new(model, settings) })
}

test "a refused volume says why" {
  desktop = playback.desktop_disk()
  expect Volume.new(desktop, Settings { round: 38_337us }) succeeds
  expect setup_refusal(Settings { round: 38_336us }, desktop)
    == "the round is too short for this disk to be sure of reading a sector"
  expect setup_refusal(Settings { round: 999us }, desktop) == "a round must be from 1ms to an hour"
  expect setup_refusal(Settings { upload_buffer: 0 }, desktop)
    == "the upload buffer must hold at least a byte"

  zones = [5, 6].map(sectors_per_track => ZoneModel { tracks: 5, sectors_per_track })
  expect setup_refusal(Settings {}, DiskModel { ..desktop, zones })
    == "zone 1 has longer tracks than the zone outside it"
}
