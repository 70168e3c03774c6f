// More free space never gets a call refused.

import ../bootmap { Volume, format, mount }
import ../device { Device }
import ../memory_disk { MemoryDisk }
import ./helpers { noise }
import ./model { observe }

test "a batch succeeds if copying the kernel would leave no room for its other file"
    with Device = MemoryDisk.new(u32(each(165..=300))) {
  var volume = format(1)
  volume.apply([:write("/kernel", noise(1, 51_200)), :set_startup(["/kernel"])])
  volume.write("/log", noise(2, 300))
  (config, data) = (noise(3, 300), noise(4, 25_600))
  batch: List<bootmap.Change> = [
    :write("/config", config),
    :write("/data", data),
    :set_startup(["/kernel", "/config"]),
  ]
  expected = observe(volume).after(batch)
  volume.apply(batch)
  expect observe(mount()) == expected
}

fn installed(kernel_size: Size) -> Volume {
  var volume = format(1)
  volume.apply([
    :write("/kernel", noise(1, kernel_size)),
    :write("/config", noise(2, 300)),
    :set_startup(["/kernel", "/config"]),
  ])

  volume
}

// The initrd is to be kept, and /log lies just behind the fallback.
pub fn with_initrd_to_keep(kernel_size: Size, initrd_size: Size, log_size: Size) -> Volume {
  var volume = installed(kernel_size)
  volume.write("/initrd", noise(3, initrd_size))
  volume.keep_fallback()
  volume.write("/log", noise(4, log_size))
  volume.set_startup(["/kernel", "/config", "/initrd"])
  volume
}

// The config is to be brought back, and /log lies in its old place.
pub fn with_config_to_restore() -> Volume {
  var volume = installed(51_200)
  volume.keep_fallback()
  volume.set_startup(["/kernel"])
  volume.remove("/config")
  volume.write("/log", noise(4, 300))
  volume
}

test "so does a keep, if that would leave none for the fallback's list and the catalog"
    with Device = MemoryDisk.new(u32(each(230..=400))) {
  var volume = with_initrd_to_keep(51_200, 1000, 300)
  expected = observe(volume).after_keep()
  volume.keep_fallback()
  expect observe(mount()) == expected
}

test "and so does going back" with Device = MemoryDisk.new(u32(each(230..=400))) {
  var volume = with_config_to_restore()
  expected = observe(volume).after_going_back()
  volume.go_back()
  expect observe(mount()) == expected
}
