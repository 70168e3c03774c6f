// Why a call on a volume failed. A case that holds text holds the path that it's about.

pub type Problem =
  | invalid_path(Text)
  | not_found(Text)
  | already_exists(Text)
  | not_a_file(Text)
  | not_a_folder(Text)
  | not_empty(Text)
  | moved_into_itself(Text)
  | marked_for_startup(Text)
  | too_many_startup_files
  | list_overflow
  | no_space
  | device_failed
  | no_volume
  | damaged_catalog
  | damaged_file(Text)
  | stale
  | unsupported_device_size
  | bad_map_block(Size)
  | nothing_marked
  | no_fallback
  | bad_block(Size)

Problem is Shown {
  fn text(self) -> Text {
    match self {
      :invalid_path(path) => "{path} isn't a path like /boot/kernel"
      :not_found(path) => "{path} doesn't exist"
      :already_exists(path) => "{path} already exists"
      :not_a_file(path) => "{path} isn't a file"
      :not_a_folder(path) => "{path} isn't a folder"
      :not_empty(path) => "{path} isn't empty"
      :moved_into_itself(path) => "{path} can't be moved into itself"
      :marked_for_startup(path) => "{path} is marked for startup"
      :too_many_startup_files => "the map holds at most 16 startup files"
      :list_overflow => "the startup files can't be put in few enough runs for the loader's list"
      :no_space => "there aren't enough free blocks"
      :device_failed => "the device failed"
      :no_volume => "neither copy of the map is usable, so there's no volume here"
      :damaged_catalog => "the catalog of folders and files is damaged"
      :damaged_file(path) => "{path} doesn't match its checksum"
      :stale => "the disk has changed since it was mounted, so mount it again"
      :unsupported_device_size =>
        "the device is too small for the volume, or has 2^32 blocks or more"
      :bad_map_block(block) =>
        "block {block} can't hold its copy of the map, so the disk is read-only"
      :nothing_marked => "no files are marked for startup, so there's nothing to keep"
      :no_fallback => "no fallback has been kept"
      :bad_block(block) => "block {block} doesn't read back as it was written"
    }
  }
}
