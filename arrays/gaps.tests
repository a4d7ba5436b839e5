// The claim on `has_none_in` would let it always say no, which would only be slow.
test "a range is clear right up to a gap, on either side and across words" {
  var gaps = Gaps.new()
  gap = each(0, 63, 64, 200)
  expect gaps.add(gap)
  expect gaps.has_none_in(0, gap) and gaps.has_none_in(gap + 1, 1000)
  expect not gaps.has_none_in(gap, gap + 1)
}
