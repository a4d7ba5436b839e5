test narrowest_for {
  :int(0)     => :bytes
  :int(255)   => :bytes
  :int(256)   => :ints
  :int(-1)    => :ints
  :float(1.0) => :floats
  :bool(true) => :mixed
}

test "integers and floats only share mixed storage" {
  expect Storage.bytes.widened_for(:int(256)) == :ints
  expect Storage.bytes.widened_for(:float(1.0)) == :mixed
  expect Storage.ints.widened_for(:float(1.0)) == :mixed
  expect Storage.floats.widened_for(:int(1)) == :mixed
}
