test "the index finds what a search of every band finds" (extents: List<(u8, u8)>, reach: u8) {
  bands = List<Band>.filled_by(extents.size, id => {
    (start, length) = extents[id]
    Band { section: id, start, limit: Int(start) + length + 2, height: 1, rank: (0, 0) }
  })

  index = Index.new(bands)
  sorted = bands.sorted_by(band => band.start)
  for first in -2..520 {
    last = first + reach
    expect index.touching(first, last) == sorted.filter(it => it.start <= last and first < it.limit)
  }
}
