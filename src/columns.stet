// Lines up columns as `unicode.format_table` does, without making a Text for each cell.
import unicode { Align }

// Cells have to be safe to print, and all but a row's last have to be short and in ASCII.
pub type Columns {
  // Every cell, one after another, with a line break after each row. Add the next one here.
  pub text: Text = "",
  // These two have one for each column but the last.
  alignments: List<Align>,
  widths: List<Size>,
  // The size of each of those columns' cells, row by row.
  sizes: List<u16> = [],
  column: Size = 0,
  cell_start: Size = 0,
}

const gap = 2

pub fn Columns.new(take alignments: List<Align>) -> Columns {
  widths = List.filled(alignments.size, Size(0))
  Columns { alignments, widths }
}

pub inline fn Columns.end_cell(edit self) {
  size = u16(@text.size - @cell_start)
  @sizes.push(size)
  @widths[@column] = max(@widths[@column], size)
  (@column, @cell_start) = (@column + 1, @text.size)
}

pub inline fn Columns.add_cell(edit self, cell: Str) {
  @text.add(cell)
  @end_cell()
}

// Ends the last cell.
pub inline fn Columns.end_row(edit self) {
  @text.push('\n')
  (@column, @cell_start) = (0, @text.size)
}

// Returns the rows after a heading.
pub fn Columns.lay_out(self, heading: Str) -> List<u8> {
  (cells, padded_size) = (@text.bytes, @widths.sum() + gap * @widths.size)
  padding = @sizes.size / @widths.size * padded_size - @sizes.sum(size => Int(size))
  var out = List.filled(heading.size + cells.size + padding, u8(' '))
  var from: Size = 0, to: Size = heading.size
  out[..to].copy_from(heading)
  for sizes in @sizes.chunks(@widths.size) {
    var end = to
    for column, size in sizes {
      start = if @alignments[column] is :right { to + @widths[column] - size } else { to }
      out[start..][..size].copy_from(cells[from..][..size])
      if size > 0 { end = start + size }
      (from, to) = (from + size, to + @widths[column] + gap)
    }

    // No padding is left at the end of a line.
    last = cells[from..][..cells[from..].find_or_end('\n') + 1]
    if last.size == 1 { to = end }
    out[to..][..last.size].copy_from(last)
    (from, to) = (from + last.size, to + last.size)
  }

  out.truncate(to)
  out
}

// Replaces whatever could upset a terminal.
pub fn safe(cell: Str) -> Text {
  if cell.bytes.all(byte => byte is ' '..='~') { return cell }
  unicode.format_table([[cell]], []).trim_suffix("\n")
}

test "columns line up as the library's do" (rows: List<(u8, u8, Text)>, is_right: Bool) {
  alignments: List<Align> = if is_right { [:right, :left] } else { [:left, :right] }
  cells: List<List<Text>> = rows.map(row => ["a".repeat(row.0 % 4), "b".repeat(row.1 % 4), row.2])
  var columns = Columns(alignments)
  for row in cells {
    columns.add_cell(row[0])
    columns.add_cell(row[1])
    columns.text.add(safe(row[2]))
    columns.end_row()
  }

  expect columns.lay_out("<").utf8() == "<{unicode.format_table(cells, alignments)}"
}
