// Documents that several files of tests use.

import sticky { Section }

// A chapter and its two parts, as in README.md.
pub fn two_parts() -> List<Section> {
  [
    Section { start: 0, end: 2000, header: 30, footer: 25 },
    Section { start: 100, end: 600, header: 20 },
    Section { start: 600, end: 1975, header: 20 },
  ]
}

// The same with a section inside the first part. That one is number 2, and the second part is 3.
pub fn chapter(priorities: [Int] = [0, 0, 0, 0]) -> List<Section> {
  [
    Section { start: 0, end: 2000, header: 30, footer: 25, priority: priorities[0] },
    Section { start: 100, end: 600, header: 20, priority: priorities[1] },
    Section { start: 200, end: 500, header: 10, priority: priorities[2] },
    Section { start: 600, end: 1975, header: 20, priority: priorities[3] },
  ]
}
