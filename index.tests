data Span { id: Size, start: Int, limit: Int }

Span is Extent {
  fn start(self) -> Int { @start }
  fn limit(self) -> Int { @limit }
}

test "the index finds what a search of every item finds" (extents: List<(u8, u8)>, reach: u8) {
  spans = List<Span>.filled_by(extents.size, id => {
    (start, length) = extents[id]
    Span { id, start, limit: Int(start) + length + 1 }
  })

  index = Index.new(spans)
  sorted = spans.sorted_by(span => span.start)
  for first in -2..520 {
    last = first + reach
    expect index.touching(first, last) == sorted.filter(it => it.start <= last and first < it.limit)
  }
}
