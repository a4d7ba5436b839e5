// The places where an array can keep its elements.

import morph/script { Expr, int }

import ../bench/words { far }

pub type Form = cells | window | hash_table

// Turns the positions 0, 1, 2 and so on into indexes whose elements are kept in this form.
pub fn Form.index(self, take position: Expr) -> Expr {
  match self {
    :cells => position
    :window => position.plus(far)
    :hash_table => position.times(int(1000))
  }
}
