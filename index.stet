// Finds the bands near a position without looking at the rest of the document.

import ./stacking { Band, are_nested, can_nest, precedes }

// The bands are in order of start. For each one, outlasting holds the nearest one before it that
// has a later limit, or -1 if there's none.
pub type Index { pub readonly bands: List<Band>, outlasting: List<Int> }
  claim every at in 0..@bands.size {
    every before in 0..at { @bands[before].start <= @bands[at].start }
  }
  claim @outlasting.size == @bands.size
    and every at, link in @outlasting { can_skip(@bands, at, link) }

pub fn Index.new(take bands: List<Band>) -> Index {
  claim is_permutation(result.bands, old bands)
  claim if can_nest(old bands) { are_nested(result.bands) }

  bands.sort_by_int(band => band.start)
  var outlasting = List<Int>()
  for at, band in bands {
    invariant outlasting.size == at and every i, link in outlasting { can_skip(bands, i, link) }

    var before = at - 1
    while before >= 0 and bands[before].limit <= band.limit { before = outlasting[before] }

    outlasting.push(before)
  }

  Index { bands, outlasting }
}

// Returns the bands that cover some position in first..=last, in order of start.
pub fn Index.touching(self, first: Int, last: Int) -> List<Band> {
  claim every band in result {
    @bands.has(band) and band.start <= last and first < band.limit
  }

  claim every band in @bands {
    if band.start <= last and first < band.limit { result.has(band) }
  }

  claim if are_nested(@bands) { are_nested(result) }

  var found = List<Band>(), at = @bands.partition_point(band => band.start <= last) - 1
  while at >= 0 {
    // Nothing that has been passed or skipped was missed.
    invariant every i, band in @bands {
      if i > at and band.start <= last and first < band.limit { found.has(band) }
    }

    invariant if are_nested(@bands) {
      (every j in 0..found.size {
        every i in 0..j { precedes(found[j], found[i]) }
      })
        and every band in found {
          every i in 0..=at { precedes(@bands[i], band) }
        }
    }

    if @bands[at].limit > first {
      found.push(@bands[at])
      at -= 1
    } else {
      at = @outlasting[at]  // Those in between end no later, so they're over too.
    }
  }

  found.reverse()
  found
}

// Returns those of them that could be pinned under this cap.
pub fn Index.fitting(self, first: Int, last: Int, cap: Size) -> List<Band> {
  claim every band in result { @bands.has(band) and band.height <= cap }
  claim every band in @bands {
    if band.start <= last and first < band.limit and band.height <= cap { result.has(band) }
  }

  claim if are_nested(@bands) { are_nested(result) }

  var bands = @touching(first, last)
  bands.retain(band => not band.is_too_tall(cap))
  bands
}

// No band between link and at has a later limit than the one at `at`.
spec fn can_skip(bands: [Band], at: Int, link: Int) -> Bool {
  -1 <= link < at < bands.size and every i in link + 1..at { bands[i].limit <= bands[at].limit }
}
