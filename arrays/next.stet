// For claims that a loop misses no element. `has` says which indexes have one.

// Whether `found` is the first index from `from` on that has an element, or none if none does.
pub spec fn is_next(has: fn(Int) -> Bool, from: Int, found: Int?) -> Bool {
  match found {
    some(index) => index >= from and has(index) and every at in from..index { not has(at) }
    none => every at: Int { at < from or not has(at) }
  }
}

// Whether `found` is the last index before `end` that has an element, or none if none does.
pub spec fn is_previous(has: fn(Int) -> Bool, end: Int, found: Int?) -> Bool {
  match found {
    some(index) => index < end and has(index) and every at in index + 1..end { not has(at) }
    none => every at: Int { at >= end or not has(at) }
  }
}

// Whether the first `count` that are listed are the next indexes that have elements.
pub spec fn are_next(has: fn(Int) -> Bool, from: Int, listed: [Int], count: Int) -> Bool {
  0 <= count <= listed.size and every k in 0..count {
    after_last = if k == 0 { from } else { listed[k - 1] + 1 }
    from <= after_last <= listed[k]
      and has(listed[k])
      and every at in after_last..listed[k] { not has(at) }
  }
}

// Whether `found` is the first index in a range that passes a test, or none if none does.
pub spec fn is_first(test: fn(Int) -> Bool, from: Int, to: Int, found: Int?) -> Bool {
  (found is none or (found is some(index) and from <= index < to and test(index)))
    and every at in from..(found else to) { not test(at) }
}
