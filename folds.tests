import ./tests/cutting { positions_of_rows, rows_that_show }
import ./tests/documents { Piece, document, height_of }
import ./tests/helpers { some_folded }

test "folded sections with no header can share a position" {
  sections = [
    Section { start: 5, end: 10, header: 0 },
    Section { start: 10, end: 20, header: 0 },
    Section { start: 20, end: 30, header: 0, footer: 2 },
  ]

  folds = Folds(sections, [true, true, true])
  expect folds.position_of(each(5..=28)) == 5
  expect [4, 5, 6, 7].map(position => folds.row_at(position)) == [4, 28, 29, 30]
}

test "of two folded sections with the same body, the outer one stands for its rows" {
  sections = [Section { start: 15, end: 40, header: 0 }, Section { start: 5, end: 40, header: 10 }]
  expect Folds(sections, [true, true]).position_of(20) == 5
  expect Folds(sections, [true, false]).position_of(20) == 15
}

test "rows and positions go on as far as an Int does" {
  folds = Folds([Section { start: 0, end: 1 << 56, header: 1 }], [true])
  row = each(Int.min_value(), -1, 1 << 56, Int.max_value())
  expect folds.position_of(row) == if row < 0 { row } else { row - (1 << 56) + 1 }
  expect folds.row_at(folds.position_of(row)) == row
}

test "a fold may hide every row that a section can have" {
  sections = [Section { start: 0, end: 1 << 56, header: 0 }]
  folds = Folds(sections, [true])
  expect folds.row_at(0) == 1 << 56 and folds.hiding(each(0, (1 << 56) - 1), sections) == [0]
}

test "conversions agree with counting the rows that show" (pieces: List<Piece>, choice: u64) {
  sections = document(pieces)
  folded = some_folded(sections, choice)
  folds = Folds(sections, folded)
  expect List<Int>.filled_by(height_of(sections) + 3, row => folds.position_of(row))
    == positions_of_rows(sections, folded)

  for position, row in rows_that_show(sections, folded) { expect folds.row_at(position) == row }
}
