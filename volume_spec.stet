// What the claims about a volume mean.

part of bootmap

spec fn has_settled_on(map: BootMap) -> Bool {
  last disk.settle returned sector and boot_map.spells(sector, map)
}

// Whether this is the map that was last switched to, or else `first` if there's been no switch.
spec fn is_latest(map: BootMap, first: BootMap) -> Bool {
  if disk.switch_to called { was_switched_to(map) } else { map == first }
}

spec fn was_switched_to(map: BootMap) -> Bool {
  disk.switch_to never failed
    and last disk.switch_to(sector) returned _
    and boot_map.spells(sector, map)
}

spec fn has_flushed_all() -> Bool {
  disk.flush returned _ and after disk.write(_, _, _, _) returned _ { disk.flush returned _ }
}

// Whether both copies took each map that has been switched to.
spec fn has_switched_both() -> Bool { disk.switch_to never returned :first_only }

// Whether nothing has been written, unless it was to mend a copy of the map.
spec fn has_only_settled() -> Bool { disk.write never called and disk.switch_to never called }

// Whether nothing is staged. That's how `format` and `mount` make a volume, and each call leaves
// it.
spec fn Volume.is_at_rest(self) -> Bool { @catalog.is_at_rest() and @space.is_at_rest() }

spec fn Volume.is_same_as(self, was: Volume) -> Bool {
  (every key: Key {
    @catalog.entries.value_of(key) == was.catalog.entries.value_of(key)
  })
    and @catalog.startup == was.catalog.startup
    and (every block: Int { @space.free.has(block) == was.space.free.has(block) })
    and @map == was.map
    and @kept_runs == was.kept_runs
    and identical(@journal, was.journal)
}

spec fn Volume.has_files_of(self, was: Volume) -> Bool {
  catalog.has_same_files(@catalog.entries, was.catalog.entries)
    and @catalog.startup == was.catalog.startup
}

spec fn Volume.has_fallback_of(self, was: Volume) -> Bool {
  catalog.has_same_fallback(@catalog.entries, was.catalog.entries)
}

spec fn Volume.has_committed_files_of(self, was: Volume) -> Bool {
  catalog.has_same_files(@catalog.committed, was.catalog.committed)
    and @catalog.committed_startup == was.catalog.committed_startup
}

// Whether no change to the fallback's files is staged, though they may be moving.
spec fn Volume.has_committed_fallback(self) -> Bool {
  catalog.has_same_fallback(@catalog.entries, @catalog.committed)
}

// Whether rolling back would give the same volume as it would have given before.
spec fn Volume.has_same_commit(self, was: Volume) -> Bool {
  identical(@catalog.committed, was.catalog.committed)
    and @catalog.committed_startup == was.catalog.committed_startup
    and identical(@space.free_at_commit, was.space.free_at_commit)
    and @map == was.map
    and @kept_runs == was.kept_runs
    and identical(@journal, was.journal)
}
