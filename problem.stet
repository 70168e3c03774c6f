// Why a call on a volume failed. A case that holds text holds the path that it's about.

pub type Problem = device_failed | no_volume

Problem is Shown {
  fn text(self) -> Text {
    match self {
      :device_failed => "the device failed"
      :no_volume => "neither copy of the map is usable, so there's no volume here"
    }
  }
}
