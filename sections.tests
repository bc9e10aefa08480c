fn section(start: Size, end: Size, header: Size = 1, footer: Size = 0) -> Section {
  Section { start, end, header, footer }
}

test "nesting is found from the extents, in any order" {
  expect depths_of([]) == []
  sections = [section(4, 6), section(9, 12), section(0, 9), section(1, 3), section(3, 9)]
  expect depths_of(sections) == [2, 0, 0, 1, 1]
}

test "a section with no header or footer can wrap one of the same extent" {
  expect depths_of([section(0, 5), section(0, 5, header: 0)]) == [1, 0]
}

test "a section has to hold its header and footer" {
  expect depths_of([section(0, 3, 2, 1)]) == [0]
  expect depths_of([section(0, 9), section(2, 4, 2, 1)]) fails :too_short(1)
  expect depths_of([section(5, 4, header: 0)]) fails :too_short(0)
}

test "a section can't cross another's end, header or footer" {
  expect depths_of([section(0, 5), section(4, 6)]) fails :overlap(0, 1)
  expect depths_of([section(1, 4), section(0, 5, header: 2)]) fails :overlap(1, 0)
  expect depths_of([section(0, 5, footer: 1), section(2, 5)]) fails :overlap(0, 1)
}

expect "{Problem.too_short(3)}" == "section 3 ends too soon to hold its header and footer"

expect "{Problem.overlap(0, 2)}"
  == "sections 0 and 2 overlap, but neither is inside the other's body"

fn holds(outer: Section, inner: Section) -> Bool {
  inner.start >= outer.start + outer.header and inner.end + outer.footer <= outer.end
}

fn can_coexist(a: Section, b: Section) -> Bool {
  max(a.start, b.start) >= min(a.end, b.end) or holds(a, b) or holds(b, a)
}

test "three small sections are accepted exactly when each pair nests or is apart" {
  var small = List<Section>()
  for start in 0..=4 {
    for end in start..=4 {
      for (header, footer) in [(0, 0), (1, 0), (0, 1), (1, 1)] {
        if header + footer <= end - start { small.push(section(start, end, header, footer)) }
      }
    }
  }

  for a in small {
    for b in small {
      for c in small {
        if can_coexist(a, b) and can_coexist(a, c) and can_coexist(b, c) {
          expect depths_of([a, b, c]).size == 3
        } else {
          expect depths_of([a, b, c]) fails :overlap(_, _)
        }
      }
    }
  }
}
