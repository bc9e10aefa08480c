// Finds the items near a point without looking at the rest of the document.

// Something that runs from its start up to, but not including, its limit.
pub trait Extent: Plain + Equal {
  start(self) -> Int uses nothing
  limit(self) -> Int uses nothing
}

// The items are in order of start. For each one, outlasting holds the nearest one before it that
// has a later limit, or -1 if there's none.
pub type Index<T: Extent> { pub readonly items: List<T>, outlasting: List<Int> }
  claim every at in 0..@items.size {
    every before in 0..at { @items[before].start() <= @items[at].start() }
  }
  claim @outlasting.size == @items.size
    and every at, link in @outlasting { can_skip(@items, at, link) }

pub fn Index.new(take items: List<T>) -> Index<T> {
  claim is_permutation(result.items, old items)

  items.sort_by_int(item => item.start())
  var outlasting = List<Int>()
  for at, item in items {
    invariant outlasting.size == at and every i, link in outlasting { can_skip(items, i, link) }

    var before = at - 1
    while before >= 0 and items[before].limit() <= item.limit() { before = outlasting[before] }

    outlasting.push(before)
  }

  Index { items, outlasting }
}

// Returns the items that take in some point in first..=last, in order of start.
pub fn Index.touching(self, first: Int, last: Int) -> List<T> {
  claim result == @items.filter(item => touches(item, first, last))

  var found = List<T>(), at = @items.partition_point(item => item.start() <= last) - 1
  while at >= 0 {
    // Nothing that has been passed or skipped was missed.
    invariant found.reversed() == @items[at + 1..].filter(item => touches(item, first, last))

    if @items[at].limit() > first {
      found.push(@items[at])
      at -= 1
    } else {
      at = @outlasting[at]  // Those in between end no later, so they're over too.
    }
  }

  found.reverse()
  found
}

spec fn touches<T: Extent>(item: T, first: Int, last: Int) -> Bool {
  item.start() <= last and first < item.limit()
}

// No item between link and at has a later limit than the one at `at`.
spec fn can_skip<T: Extent>(items: [T], at: Int, link: Int) -> Bool {
  -1 <= link < at < items.size and every i in link + 1..at { items[i].limit() <= items[at].limit() }
}
