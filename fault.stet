// What can go wrong while a script runs.

import ./value { Type }

pub type Fault =
  | wrong_type(Type, Type)  // The type that was needed, and the one that was found.
  | not_a_number(Type)
  | overflow
  | division_by_zero

Fault is Shown {
  fn text(self) -> Text {
    match self {
      :wrong_type(needed, found) => "expected {needed.name} but found {found.name}"
      :not_a_number(found) => "expected a number but found {found.name}"
      :overflow => "the result doesn't fit in a 64-bit integer"
      :division_by_zero => "an integer was divided by zero"
    }
  }
}
