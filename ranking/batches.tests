test "a batch's pairs fit their bits, for more tracks than any memory could list the pairs of" {
  count = each(0, 1, 2, 300, 5000, 200_000)
  var next = 0
  for batch in plan(count) {
    expect batch.first == next
    expect (batch.end - batch.first) << track_bits <= 1 << pair_bits
    next = batch.end
  }

  expect next == count
}
