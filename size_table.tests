test "small sizes have a band each, and no band is wider than an eighth of its first size" {
  bands = SizeTable.new([Method { name: "only" }], [], _ => 0).bands
  expect bands.size == 488
  expect bands[..16].all(band => band.first == band.last)
  expect bands[16..].all(band => band.last - band.first < band.first / 8)
}

test "an uncut band is found without a search" {
  for index, band in SizeTable.new([Method { name: "only" }], [], _ => 0).bands {
    expect cell_of(band.first) == index and cell_of(band.last) == index
  }
}
