test "the two methods are interchangeable" (items: List<Int>) {
  var inserted = copy items, merged = copy items
  insertion_sort(edit inserted)
  merge_sort(edit merged)
  expect inserted == items.sorted() and merged == inserted
}
