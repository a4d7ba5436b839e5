// What can go wrong when a program is loaded, and when it runs.

import ./value { Type }

pub type Fault =
  | wrong_type(Type, Type)  // The type that was needed, and the one that was found.
  | not_a_number(Type)
  | overflow
  | division_by_zero
  | bad_index(Int)
  | bad_length(Int)
  | bad_range(Int, Int)  // The start and the end, as they were passed.
  | too_many_elements(Int)
  | unknown_function
  | wrong_argument_count
  | unknown_text
  | unknown_array
  | not_kept

Fault is Shown {
  fn text(self) -> Text {
    match self {
      :wrong_type(needed, found) => "expected {needed.name} but found {found.name}"
      :not_a_number(found) => "expected a number but found {found.name}"
      :overflow => "the result doesn't fit in a 64-bit integer"
      :division_by_zero => "an integer was divided by zero"
      :bad_index(index) => "{index} can't be an index"
      :bad_length(length) => "{length} can't be a length"
      :bad_range(start, end) => "{start}..{end} can't be a range"
      :too_many_elements(count) => "no memory could hold {count} elements"
      :unknown_function => "the program has no such function"
      :wrong_argument_count => "it was given the wrong number of arguments"
      :unknown_text => "the text is from another machine"
      :unknown_array => "the array has been freed, or is from another machine"
      :not_kept => "the array was released more times than it was kept"
    }
  }
}

// Names the function that was running when the fault came.
pub data CallFailed { function: Text, fault: Fault }

CallFailed is Shown {
  fn text(self) -> Text { "in {@function}: {@fault}" }
}

// Loading recurses on the native stack, which a program that's nested much deeper would overflow.
pub const max_nesting = 10_000

pub type Mistake =
  | duplicate_function
  | duplicate_parameter(Text)
  | unknown_variable(Text)
  | unknown_function(Text)
  | wrong_argument_count(Text)
  | leave_outside_loop
  | nested_too_deep

pub data InvalidProgram { function: Text, mistake: Mistake }

InvalidProgram is Shown {
  fn text(self) -> Text {
    match @mistake {
      :duplicate_function => "two functions are named {@function}"
      :duplicate_parameter(name) => "{@function} has two parameters named {name}"
      :unknown_variable(name) => "{@function} reads {name}, and never assigns it"
      :unknown_function(name) => "{@function} calls {name}, which isn't in the program"
      :wrong_argument_count(name) => "{@function} gives {name} the wrong number of arguments"
      :leave_outside_loop => "{@function} has a leave_loop that isn't in a loop"
      :nested_too_deep => "{@function} is nested more than {max_nesting.with_commas()} deep"
    }
  }
}
