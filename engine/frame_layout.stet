// Hands out the registers of one function while it's being compiled.

import ../value { Type, Value, type_of }
import ../word { word_of }
import ./code { FrameKind, Register }
import ./pages { Page, page_size }

// Copying more registers than this for each call would have it pay for code that it skips.
const max_copied_registers = 64

// The function has to be laid out again, in a shared frame.
pub data TooLargeToCopy {}

type Variable { register: Register, is_assigned: Bool }

// As in `FrameKind`.
type Kind = copied | shared(Paging)

// In a shared frame, constants have pages of their own, which no call has to take.
type Paging {
  base: Size,
  next_constant: Size = 0,
  next_variable: Size = 0,  // Or the next temporary.
  // The pages that a call is sure to have taken by this point, in the order that it takes them.
  taken: List<Page> = [],
  taken_set: Set<Page> = Set(),
}

pub type FrameLayout {
  kind: Kind,
  // What each register has as a call starts.
  pub readonly registers: List<Value> = [],
  variables: Map<Text, Variable> = Map(),
  constants: Map<(Type, Int), Register> = Map(),
  // The first `temporaries_in_use` of these are taken.
  pub readonly temporaries: List<Register> = [],
  pub readonly temporaries_in_use: Size = 0,
}

pub fn FrameLayout.copied() -> FrameLayout { FrameLayout { kind: :copied } }

// `base` is where its registers will start among those of the shared frames.
pub fn FrameLayout.shared(base: Size) -> FrameLayout {
  FrameLayout { kind: :shared(Paging { base }) }
}

pub fn FrameLayout.is_shared(self) -> Bool { @kind is :shared(_) }

// Puts the registers where the function's calls will find them.
pub fn FrameLayout.finish(self, edit shared_frames: List<Value>) -> FrameKind {
  match @kind {
    :copied => :copied(@registers)
    :shared(paging) => {
      shared_frames.extend(@registers)
      :shared(paging.base)
    }
  }
}

fn FrameLayout.add_register(edit self, value: Value, is_constant: Bool = false) -> Register {
  match edit @kind {
    :copied => {
      if @registers.size == max_copied_registers { fail TooLargeToCopy {} }
      @registers.push(value)
      u32(@registers.size - 1)
    }
    :shared(paging) => {
      edit next = if is_constant { paging.next_constant } else { paging.next_variable }
      if next % page_size == 0 {
        next = @registers.size
        @registers.grow_by(page_size, :gap)
      }

      @registers[next] = value
      next += 1
      u32(next - 1)
    }
  }
}

pub fn FrameLayout.variable_to_read(edit self, name: Str) -> Register {
  if @variables.get(name) is some(variable) { return variable.register }
  register = @add_register(:gap)
  @variables[name] = Variable { register, is_assigned: false }
  register
}

pub fn FrameLayout.variable_to_assign(edit self, name: Str) -> Register {
  register = @variable_to_read(name)
  @variables[name] = Variable { register, is_assigned: true }
  register
}

pub fn FrameLayout.find_variable(self, name: Str) -> Register? { @variables.get(name)?.register }

// Returns a name that's read and never assigned, which is most likely misspelled.
pub fn FrameLayout.unassigned_name(self) -> Text? {
  for name, variable in @variables {
    if not variable.is_assigned { return name }
  }

  none
}

// Constants share a register only if their bits are the same, so 0.0 and -0.0 don't.
pub fn FrameLayout.constant(edit self, value: Value) -> Register {
  key = (type_of(value), word_of(value))
  if @constants.get(key) is some(register) { return register }
  register = @add_register(value, is_constant: true)
  @constants[key] = register
  register
}

// A temporary is only taken once it has been written, so that none in use has an old value.
pub fn FrameLayout.next_temporary(edit self) -> Register {
  if @temporaries_in_use == @temporaries.size { @temporaries.push(@add_register(:gap)) }
  @temporaries[@temporaries_in_use]
}

pub fn FrameLayout.take_temporary(edit self) { @temporaries_in_use += 1 }

// Frees the temporaries that were taken since `temporaries_in_use` had this value.
pub fn FrameLayout.free_temporaries(edit self, in_use: Size) { @temporaries_in_use = in_use }

// Notes that the code uses a register here, and returns its page if a call may not have that yet.
pub fn FrameLayout.page_to_take(edit self, register: Register) -> Page? {
  :shared(paging) = edit @kind else return none
  page = u32((paging.base + register) / page_size)
  if paging.taken_set.has(page) { return none }
  paging.taken_set.add(page)
  paging.taken.push(page)
  page
}

pub fn FrameLayout.pages_taken(self) -> Size {
  if @kind is :shared(paging) { paging.taken.size } else { 0 }
}

// Forgets the pages that were taken since `pages_taken` gave this count.
pub fn FrameLayout.forget_pages(edit self, count: Size) {
  :shared(paging) = edit @kind else return
  for page in paging.taken.split_off(count) { _ = paging.taken_set.swap_remove(page) }
}
