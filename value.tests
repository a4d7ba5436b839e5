test "a printed value shows its type" {
  values: List<Value> = [:gap, :int(1), :float(1.0), :float(-0.5), :bool(true), :text(TextId(2))]
  expect values.map(value => "{value}") == ["gap", "1", "1.0", "-0.5", "true", "text #2"]
}
