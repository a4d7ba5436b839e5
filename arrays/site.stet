// What an instruction that creates arrays has learned from the ones that it made.

import ./storage { Storage }

pub type Site {
  // The storage that the next array will start with.
  pub readonly storage: Storage = :bytes,
  pub readonly arrays_created: Int = 0,
  // How many times one of the arrays had to copy its elements to a wider storage.
  pub readonly conversions: Int = 0,
}

pub fn Site.new() -> Site { Site {} }

// Counts a new array, and returns the storage that it should start with.
pub fn Site.create(edit self) -> Storage {
  claim result == old @storage and @storage == old @storage
  claim @conversions == old @conversions

  @arrays_created += 1
  @storage
}

// Once this is true, it stays so.
pub fn Site.rules_out_bytes(self) -> Bool { @storage.covers(:ints) }

// Records that one of the site's arrays has changed to another storage.
pub fn Site.learn(edit self, became: Storage, had_elements: Bool) {
  // Elements are only ever copied to ints or mixed, and the site forgets neither.
  claim every target in [Storage.ints, :mixed] {
    if became == target or (old @storage).covers(target) { @storage.covers(target) }
  }

  claim if became is :floats { @storage is not :bytes }

  // It never starts arrays in a storage that none of them needed.
  claim @storage == became or @storage == old @storage

  if rank(became) > rank(@storage) { @storage = became }
  if had_elements { @conversions += 1 }
}

// A site only moves up this order, so it settles. Ints rank above floats because an empty array
// changes its storage for free: if a site makes both kinds, starting with ints costs the float
// arrays nothing, while starting with floats would have the others go through bytes each time.
table rank(storage: Storage) -> Int {
  :bytes  => 0
  :floats => 1
  :ints   => 2
  :mixed  => 3
}
