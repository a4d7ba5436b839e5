// The values that scripts work with.

// A gap is what an array has wherever nothing is stored. Storing one removes the element.
pub type Value = gap | bool(Bool) | int(Int) | float(F64) | text(TextId) | array(ArrayId)

// Refers to a text that a machine keeps. Equal texts have equal ids.
pub type TextId = distinct Int

// Refers to an array in a machine. The generation tells it from earlier arrays in the same slot.
pub type ArrayId { internal slot: u32, internal generation: u32 }

ArrayId is Equal

pub type Type = gap | bool | int | float | text | array

pub fn type_of(value: Value) -> Type {
  match value {
    :gap => :gap
    :bool(_) => :bool
    :int(_) => :int
    :float(_) => :float
    :text(_) => :text
    :array(_) => :array
  }
}

// A whole float gets a ".0", so that it doesn't look like an integer.
Value is Shown {
  fn text(self) -> Text {
    match self {
      :gap => "gap"
      :bool(truth) => "{truth}"
      :int(n) => "{n}"
      :float(x) => if "{x}".bytes.all(c => c.is_digit() or c == '-') { "{x}.0" } else { "{x}" }
      :text(id) => "text #{Int(id)}"
      :array(id) => "array #{id.slot}"
    }
  }
}
