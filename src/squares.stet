pub const max_width = 26  // Each column is named by a letter.
pub const max_height = 14

pub type Column = Int where 1 <= it <= max_width
pub type Row = Int where 1 <= it <= max_height  // Row 1 is just above the ground.
pub data Square { column: Column, row: Row }

pub Square is Shown {
  fn text(self) -> Text { "{column_letter(@column)}{@row}" }
}

pub fn column_letter(column: Column) -> Char { Char(u8(Int('a') + column - 1)) }
