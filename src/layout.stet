// Where things go on the screen. From the top there's a title, the slab with the field notes beside
// it, two rows for messages and a row of keys.
import ./slab { Spot }

pub const min_columns = 80
pub const min_rows = 24
pub const notes_width = 27

// A spot is `scale` rows tall and twice that wide, which looks square.
pub data Layout { left: Int, top: Int, scale: Int }

// Returns the largest layout that fits, in the middle of the screen.
pub fn Layout.fit(columns: Int, rows: Int) -> Layout? {
  for scale in reverse 2..=3 {
    size = Layout { left: 0, top: 0, scale }
    if size.width() <= columns and size.height() <= rows {
      return Layout { left: (columns - size.width()) / 2, top: (rows - size.height()) / 2, scale }
    }
  }

  none
}

pub fn Layout.slab_width(self) -> Int { slab.columns * 2 * @scale + 4 }
pub fn Layout.slab_height(self) -> Int { slab.rows * @scale + 2 }
pub fn Layout.width(self) -> Int { @slab_width() + 1 + notes_width }
pub fn Layout.height(self) -> Int { @slab_height() + 4 }

pub fn Layout.slab_top(self) -> Int { @top + 1 }
pub fn Layout.notes_left(self) -> Int { @left + @slab_width() + 1 }
pub fn Layout.message_top(self) -> Int { @slab_top() + @slab_height() }
pub fn Layout.keys_top(self) -> Int { @message_top() + 2 }

// Returns the column and row of the middle of a spot.
pub fn Layout.cell(self, spot: Spot) -> (Int, Int) {
  (@left + 2 + (2 * spot.column + 1) * @scale, @slab_top() + (spot.row + 1) * @scale - 1)
}

expect Layout.fit(min_columns, min_rows) == Layout { left: 0, top: 0, scale: 2 }

expect Layout.fit(min_columns - 1, min_rows) is none
  and Layout.fit(min_columns, min_rows - 1) is none

expect Layout.fit(124, 35) == Layout { left: 10, top: 1, scale: 3 }
