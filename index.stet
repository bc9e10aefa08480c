// Finds the bands near a position without looking at the rest of the document.

import ./stacking { Band }

// The bands are in order of start. For each one, outlasting holds the nearest one before it that
// has a later limit, or -1 if there's none.
pub type Index { pub readonly bands: List<Band>, outlasting: List<Int> }
  claim @outlasting.size == @bands.size
  claim every at, before in @outlasting { -1 <= before < at }

pub fn Index.new(take bands: List<Band>) -> Index {
  claim every band in result.bands { (old bands).has(band) }

  bands.sort_by_int(band => band.start)
  var outlasting = List<Int>()
  for at, band in bands {
    invariant outlasting.size == at and every i, link in outlasting { -1 <= link < i }

    var before = at - 1
    while before >= 0 and bands[before].limit <= band.limit { before = outlasting[before] }
    outlasting.push(before)
  }

  Index { bands, outlasting }
}

// Returns the bands that cover some position in first..=last, in order of start.
pub fn Index.touching(self, first: Int, last: Int) -> List<Band> {
  claim every band in result { @bands.has(band) }

  var found = List<Band>(), at = @bands.partition_point(band => band.start <= last) - 1
  while at >= 0 {
    invariant every band in found { @bands.has(band) }

    if @bands[at].limit > first {
      found.push(@bands[at])
      at -= 1
    } else {
      at = @outlasting[at]  // Those in between end no later, so they're over too.
    }
  }

  found.reverse()
  found
}
