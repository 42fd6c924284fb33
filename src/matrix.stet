// A matrix differs from a list of lists in that its rows all have the same length.

pub type Matrix<T> { pub readonly rows: List<List<T>> }
  claim every a in @rows {
    every b in @rows { a.size == b.size }
  }

// The first row whose length isn't the first row's. Rows are counted from 1.
pub data UnevenRows { row: Int, length: Size, first_length: Size }

pub fn Matrix.new<T>(take rows: List<List<T>>) -> Matrix<T> {
  claim succeeds == every a in old rows {
    every b in old rows { a.size == b.size }
  }

  claim if succeeds { identical(result.rows, old rows) }

  if rows.find_where(row => row.size != rows[0].size) is some(index) {
    fail UnevenRows { row: index + 1, length: rows[index].size, first_length: rows[0].size }
  }

  Matrix { rows }
}

// Returns the number of rows and the number of columns.
pub fn Matrix.size<T>(self) -> (Size, Size) {
  if @rows is [first, ..] { (@rows.size, first.size) } else { (0, 0) }
}
