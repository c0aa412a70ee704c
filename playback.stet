// A media file system on one simulated disk, which guarantees each stream its rate.

pub module

import ./src/geometry

pub type DiskModel = geometry.DiskModel
pub type ZoneModel = geometry.ZoneModel
pub type BadModel = geometry.BadModel
