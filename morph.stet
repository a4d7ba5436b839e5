// A script machine whose arrays change their storage to fit what they hold. Build its program with
// the calls in script.stet.

pub module

import ./arrays/array { Array }
import ./arrays/heap { Heap }
import ./arrays/next { is_first }
import ./arrays/outliers
import ./arrays/storage as storages
import ./engine/code { Code }
import ./engine/compiler
import ./engine/interpreter { Interpreter }
import ./engine/operators { as_array, check_index, is_equal }
import ./engine/ranges { check_range }
import ./engine/texts { Texts }
import ./fault as faults
import ./script { Function }
import ./value as values

pub type ArrayId = values.ArrayId

pub type Value = values.Value
pub type Type = values.Type
pub type TextId = values.TextId
pub type Storage = storages.Storage
pub type Element = outliers.Element
pub type Fault = faults.Fault
pub type CallFailed = faults.CallFailed
pub type Mistake = faults.Mistake
pub type InvalidProgram = faults.InvalidProgram

// How an array is stored just now. Each of its first `cell_count` indexes has a cell in `storage`,
// and any elements past those are outliers, which are kept apart from them.
pub data Layout { storage: Storage, cell_count: Int, outlier_count: Int }

pub fn Layout.is_sparse(self) -> Bool { @outlier_count > 0 }

// A place in the program that creates arrays.
pub data Site {
  function: Text,
  label: Text,
  // The storage that its next array will start with.
  storage: Storage,
  arrays_created: Int,
  // How many times one of its arrays had to copy its elements to a wider storage.
  conversions: Int,
}

// Values that refer to an array or a text only make sense in the machine that they came from.
pub type Machine { code: Code, texts: Texts, heap: Heap, interpreter: Interpreter }

pub fn Machine.new(program: [Function]) -> Machine fails InvalidProgram {
  (code, texts) = compiler.compile(program)
  heap = Heap.new(code.sites.size)
  interpreter = Interpreter.new(code)
  Machine { code, texts, heap, interpreter }
}

// Runs one of the program's functions, and returns what it gives back. If that's an array, it's
// kept until it's released. A fault leaves the changes that were made before it.
pub fn Machine.call(edit self, function: Str, arguments: [Value] = []) -> Value fails CallFailed {
  number = @check_call(function, arguments) catch fault { fail CallFailed { function, fault } }
  answer = @interpreter.run(@code, @texts, edit @heap, number, arguments)
  if answer is :array(id) { @heap.keep(id) }
  answer
}

// Lists what each of the program's creation sites has learned. That lasts from call to call.
pub fn Machine.sites(self) -> List<Site> {
  List.filled_by(@code.sites.size, number => {
    name = @code.sites[number]
    learned = @heap.sites[number]
    Site {
      function: name.function,
      label: name.label,
      storage: learned.storage,
      arrays_created: learned.arrays_created,
      conversions: learned.conversions,
    }
  })
}

// Creates an array, which is kept until it's released.
pub fn Machine.new_array(edit self, items: [Value] = []) -> Value fails Fault {
  claim succeeds == items.all(item => (old self).knows(item))
  claim if fails { identical(self, old self) }
  claim @heap.has_spared_reachable(old @heap, items)
  claim if succeeds {
    result is :array(id)
      and @heap.is_kept(id)
      and @stored(result).length() == items.size
      and every at, item in items { identical(@stored(result).value_at(at), item) }
  }

  for item in items { @check(item) }

  if @heap.is_collection_due() { @heap.collect(items) }
  spec collected = @heap
  prove collected.has_spared_reachable(old @heap, items)
  id = @heap.create(none)
  for index, item in items {
    invariant @heap.has_added(collected, id) and @heap.array_at(id).length() == index
    invariant every at in 0..index { identical(@heap.array_at(id).value_at(at), items[at]) }

    @heap.set(id, index, item)
  }

  @heap.keep(id)
  :array(id)
}

pub fn Machine.length(self, array: Value) -> Int fails Fault {
  claim succeeds == @has_array(array)
  claim if succeeds { result == @stored(array).length() }

  @heap.array(@id_of(array)).length()
}

// Returns a gap if nothing is stored at the index. If the element is an array, it's only sure to
// last while this one holds it, unless you `keep` it.
pub fn Machine.get(self, array: Value, index: Int) -> Value fails Fault {
  claim succeeds == (@has_array(array) and 0 <= index < Int.max_value())
  claim if succeeds { identical(result, @stored(array).value_at(index)) }

  @heap.array(@id_of(array)).get(check_index(index))
}

// Stores a value, or removes the element if it's a gap. The length grows to include the index.
pub fn Machine.set(edit self, array: Value, index: Int, value: Value) fails Fault {
  spec before = (old self).stored(array)

  claim succeeds
    == ((old self).has_array(array) and (old self).knows(value) and 0 <= index < Int.max_value())
  claim if fails { identical(self, old self) }
  claim if succeeds {
    @stored(array).has_stored(before, index, value)
      and @stored(array).has_skipped_gap(before, index)
      and array is :array(id)
      and @heap.has_widened_as_needed(old @heap, id)
      and @heap.has_told_site(old @heap, id)
      and @heap.has_changed_only(old @heap, id)
  }

  id = @id_of(array)
  @check(value)
  @heap.set(id, check_index(index), value)
}

// The five calls that take a range do as a script's do, which script.stet describes. This one's new
// array has no site, and is kept until it's released. The other four free nothing.
pub fn Machine.slice(edit self, array: Value, start: Int, end: Int) -> Value fails Fault {
  spec before = (old self).stored(array)
  spec from = min(start, before.length())
  spec to = min(end, before.length())

  claim succeeds == (old self).has_range(array, start, end)
  claim if fails { identical(self, old self) }
  claim if succeeds {
    result is :array(id)
      and @heap.is_kept(id)
      and @stored(result).is_slice_of(before, from, to)
      and @has_array(array)
      and @stored(array).is_same_as(before)
  }

  claim every id: ArrayId {
    if (old @heap).is_kept(id) {
      @heap.is_kept(id) and @heap.array_at(id).is_same_as((old @heap).array_at(id))
    }
  }

  range = check_range(@id_of(array), start, end)
  if @heap.is_collection_due() { @heap.collect([array]) }
  id = range.slice(edit @heap, none)
  @heap.keep(id)
  :array(id)
}

pub fn Machine.find(edit self, array: Value, start: Int, end: Int, value: Value) -> Value
    fails Fault {
  spec before = (old self).stored(array)
  spec from = min(start, before.length())
  spec to = min(end, before.length())

  claim succeeds == ((old self).has_range(array, start, end) and (old self).knows(value))
  claim if fails { identical(self, old self) }
  claim if succeeds {
    found: Int? = if result is :int(index) { index } else { none }
    result is :int(_) | :gap
      and is_first(at => is_equal(before.value_at(at), value), from, to, found)
      and array is :array(id)
      and @heap.has_only_read(old @heap, id)
  }

  range = check_range(@id_of(array), start, end)
  @check(value)
  range.find(edit @heap, value)
}

pub fn Machine.splice(edit self, array: Value, start: Int, end: Int, source: Value) fails Fault {
  spec before = (old self).stored(array)
  spec from = min(start, before.length())
  spec to = min(end, before.length())
  spec second = (old self).stored(source)

  claim succeeds
    == ((old self).has_range(array, start, end)
      and (old self).has_array(source)
      and before.length() - (to - from) + second.length() <= Int.max_value())
  claim if fails { identical(self, old self) }
  claim if succeeds {
    @stored(array).has_spliced(before, from, to, second.length(), at => second.value_at(at))
      and array is :array(id)
      and @heap.has_told_site(old @heap, id)
      and @heap.has_changed_elements_only(old @heap, id)
  }

  range = check_range(@id_of(array), start, end)
  range.splice(edit @heap, @id_of(source))
}

pub fn Machine.fill(edit self, array: Value, start: Int, end: Int, value: Value) fails Fault {
  claim succeeds
    == ((old self).has_range(array, start, end)
      and (old self).knows(value)
      and (value is :gap or end - start <= 1 << 56))
  claim if fails { identical(self, old self) }
  claim if succeeds {
    @stored(array).has_overwritten((old self).stored(array), start, end, _ => value)
      and array is :array(id)
      and @heap.has_told_site(old @heap, id)
      and @heap.has_changed_only(old @heap, id)
  }

  range = check_range(@id_of(array), start, end)
  @check(value)
  range.fill(edit @heap, value)
}

pub fn Machine.sort(edit self, array: Value, start: Int, end: Int) fails Fault {
  spec before = (old self).stored(array)
  spec from = min(start, before.length())
  spec to = min(end, before.length())

  claim if not (old self).has_range(array, start, end) { fails and identical(self, old self) }
  claim if (old self).has_range(array, start, end) and array is :array(id) {
    @heap.has_changed_only(old @heap, id)
      and if fails {
        @stored(array).is_same_as(before)
      } else {
        @stored(array).has_rearranged(before, from, to) and @heap.has_told_site(old @heap, id)
      }
  }

  check_range(@id_of(array), start, end).sort(edit @heap, @texts)
}

// Lists the elements in order of index, without the gaps.
pub fn Machine.elements(self, array: Value) -> List<Element> fails Fault {
  @heap.array(@id_of(array)).elements()
}

pub fn Machine.layout(self, array: Value) -> Layout fails Fault {
  source = @heap.array(@id_of(array))
  Layout {
    storage: source.storage(),
    cell_count: source.cell_count(),
    outlier_count: source.outlier_count(),
  }
}

// Stops an array, and all that it holds, from being freed until a matching `release`. Both do
// nothing to a value that isn't an array.
pub fn Machine.keep(edit self, value: Value) fails Fault {
  claim fails == (value is :array(_) and not (old self).has_array(value))
  claim if succeeds and value is :array(id) {
    @heap.has_kept(old @heap, id, 1) and @heap.is_kept(id)
  } else {
    identical(self, old self)
  }

  if value is :array(_) { @heap.keep(@id_of(value)) }
}

pub fn Machine.release(edit self, value: Value) fails Fault {
  claim fails == (value is :array(id) and not (old @heap).is_kept(id))
  claim if value is :array(id) {
    @heap.has_kept(old @heap, id, if succeeds { -1 } else { 0 })
  } else {
    identical(self, old self)
  }

  if value is :array(_) and not @heap.release(@id_of(value)) { fail Fault.not_kept }
}

// Frees every array that can't be reached from a kept one. The machine also does that by itself, as
// arrays are created and as a script stores in them, but never in the host's own `get` or `set`,
// nor its `splice`, `fill`, `find` or `sort`.
pub fn Machine.collect(edit self) {
  claim @heap.has_spared_reachable(old @heap, [])

  @heap.collect([])
}

// Counts the arrays that haven't been freed yet.
pub fn Machine.array_count(self) -> Int { @heap.array_count }

// Returns the value that stands for a text. The machine keeps each distinct text for good.
pub fn Machine.text(edit self, contents: Str) -> Value { :text(@texts.intern(contents)) }

pub fn Machine.read_text(self, value: Value) -> Str fails Fault {
  :text(id) = value else fail Fault.wrong_type(:text, values.type_of(value))
  @texts.get(id) else fail Fault.unknown_text
}

// Returns the number of the function, if it can be called with these arguments.
fn Machine.check_call(self, function: Str, arguments: [Value]) -> u32 fails Fault {
  number = @code.routine_numbers.get(function) else fail Fault.unknown_function
  if arguments.size != @code.routines[number].parameter_count { fail Fault.wrong_argument_count }
  for argument in arguments { @check(argument) }
  number
}

// Every value from the host passes through here, so the rest of the machine can trust its ids.
fn Machine.check(self, value: Value) fails Fault {
  if value is :text(id) and @texts.get(id) is none { fail Fault.unknown_text }
  if value is :array(id) and not @heap.has(id) { fail Fault.unknown_array }
}

fn Machine.id_of(self, array: Value) -> ArrayId fails Fault {
  id = as_array(array)
  @check(array)
  id
}

// The claims above are in these terms.

spec fn Machine.has_array(self, value: Value) -> Bool { value is :array(id) and @heap.has(id) }

spec fn Machine.has_range(self, array: Value, start: Int, end: Int) -> Bool {
  @has_array(array) and 0 <= start <= end
}

spec fn Machine.knows(self, value: Value) -> Bool {
  match value {
    :array(id) => @heap.has(id)
    :text(id) => @texts.get(id) is not none
    else => true
  }
}

spec fn Machine.stored(self, array: Value) -> Array {
  if array is :array(id) { @heap.array_at(id) } else { Array.new(:bytes) }
}
