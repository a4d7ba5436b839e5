// All of a machine's arrays, and the sites that they came from.

import hint
import ../value { ArrayId, Value }
import ./array { Array, Index, Length }
import ./site { Site }

type Slot { array: Array, site: u32? }

pub type Heap { slots: List<Slot> = [], pub readonly sites: List<Site> }

pub fn Heap.new(site_count: Size) -> Heap { Heap { sites: List.filled(site_count, Site.new()) } }

// Creates an empty array. One that the host asks for has no site, and starts as bytes.
pub fn Heap.create(edit self, site: u32?) -> ArrayId {
  storage = if site is some(number) { @sites[number].create() } else { :bytes }
  slot = u32.of(@slots.size) else panic("2^32 arrays would take hundreds of gigabytes")
  @slots.push(Slot { array: Array.new(storage), site })
  ArrayId { slot, generation: 0 }
}

pub inline fn Heap.array(self, id: ArrayId) -> read Array { @slots[id.slot].array }

pub inline fn Heap.set(edit self, id: ArrayId, index: Index, value: Value) {
  if not @slots[id.slot].array.try_set(index, value) {
    @change(id, (edit array) => array.set(index, value))
  }
}

pub fn Heap.resize(edit self, id: ArrayId, length: Length) {
  @change(id, (edit array) => array.resize(length))
}

// Every change that might convert an array goes through here, so that its site hears of it.
fn Heap.change(edit self, id: ArrayId, apply: fn(edit Array)) {
  hint.no_inline()
  edit slot = @slots[id.slot]
  before = slot.array.storage()
  had_elements = slot.array.cell_count() > 0
  apply(edit slot.array)
  after = slot.array.storage()
  if after != before and slot.site is some(site) { @sites[site].learn(after, had_elements) }
}
