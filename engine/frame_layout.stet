// Hands out the registers of one function while it's being compiled.

import ../value { Type, Value, type_of }
import ../word { word_of }
import ./code { Register }
import ./pages { Page, page_size }

type Variable { register: Register, is_assigned: Bool }

pub type FrameLayout {
  pub readonly frame: List<Value> = [],
  variables: Map<Text, Variable> = Map(),
  constants: Map<(Type, Int), Register> = Map(),
  // The first `temporaries_in_use` of these are taken.
  pub readonly temporaries: List<Register> = [],
  pub readonly temporaries_in_use: Size = 0,
  pub readonly home: Size?,  // As in `Routine`.
  next_constant: Size = 0,
  next_variable: Size = 0,  // Or the next temporary.
  // The pages that a call is sure to have taken by this point, in the order that it takes them.
  pub readonly pages: List<Page> = [],
  page_set: Set<Page> = Set(),
}

pub fn FrameLayout.new(home: Size?) -> FrameLayout { FrameLayout { home } }

// In a shared frame, constants have pages of their own, which no call has to take.
fn FrameLayout.add_register(edit self, value: Value, is_constant: Bool = false) -> Register {
  edit next = if is_constant { @next_constant } else { @next_variable }
  if @home is none or next % page_size == 0 {
    next = @frame.size
    @frame.grow_by(if @home is none { 1 } else { page_size }, :gap)
  }

  @frame[next] = value
  next += 1
  u32(next - 1)
}

pub fn FrameLayout.variable_to_read(edit self, name: Str) -> Register {
  if @variables.get(name) is some(variable) { return variable.register }
  register = @add_register(:gap)
  @variables[name] = Variable { register, is_assigned: false }
  register
}

pub fn FrameLayout.variable_to_assign(edit self, name: Str) -> Register {
  register = @variable_to_read(name)
  @variables[name] = Variable { register, is_assigned: true }
  register
}

pub fn FrameLayout.find_variable(self, name: Str) -> Register? { @variables.get(name)?.register }

// Returns a name that's read and never assigned, which is most likely misspelled.
pub fn FrameLayout.unassigned_name(self) -> Text? {
  for name, variable in @variables {
    if not variable.is_assigned { return name }
  }

  none
}

// Constants share a register only if their bits are the same, so 0.0 and -0.0 don't.
pub fn FrameLayout.constant(edit self, value: Value) -> Register {
  key = (type_of(value), word_of(value))
  if @constants.get(key) is some(register) { return register }
  register = @add_register(value, is_constant: true)
  @constants[key] = register
  register
}

// A temporary is only taken once it has been written, so that none in use has an old value.
pub fn FrameLayout.next_temporary(edit self) -> Register {
  if @temporaries_in_use == @temporaries.size { @temporaries.push(@add_register(:gap)) }
  @temporaries[@temporaries_in_use]
}

pub fn FrameLayout.take_temporary(edit self) { @temporaries_in_use += 1 }

// Frees the temporaries that were taken since `temporaries_in_use` had this value.
pub fn FrameLayout.free_temporaries(edit self, in_use: Size) { @temporaries_in_use = in_use }

// Notes that the code uses a register here, and returns its page if a call may not have that yet.
pub fn FrameLayout.page_to_take(edit self, register: Register) -> Page? {
  page = u32((try @home + register) / page_size)
  if @page_set.has(page) { return none }
  @page_set.add(page)
  @pages.push(page)
  page
}

// Forgets the pages after the first `count`, at the end of code that a call may skip.
pub fn FrameLayout.forget_pages(edit self, count: Size) {
  for page in @pages.split_off(count) { _ = @page_set.swap_remove(page) }
}
