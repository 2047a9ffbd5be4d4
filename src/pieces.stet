// Reads a large file in pieces, on all cores, and never holds much of its text.
import cores
import io
import ./quick_rows { padding }
import ./rows { Layout, Rows }

// The file has a mistake, a line break in a cell or a blank row above its header, so it has to be
// read from the start.
pub data NotInPieces {}

// Returns the position after the first LF from `start` on, or else the end of the file.
fn end_of_line(file: io.File, start: Int) -> Int {
  var buffer = [u8(0); 512], at = start
  loop {
    count = file.read_at(at, edit buffer)
    if buffer[..count].find('\n') is some(offset) { return at + offset + 1 }
    at += count
    if count < buffer.size { return at }
  }
}

fn read_padded(file: io.File, start: Int, end: Int) -> List<u8> {
  var padded = List.filled(end - start + padding, u8(0))
  if file.read_at(start, edit padded[..end - start]) < end - start { fail NotInPieces {} }
  padded
}

fn parse_plainly(take bytes: List<u8>) -> (Layout, Rows) {
  text = bytes.into_text() else fail NotInPieces {}
  rows.parse(text) catch _ { fail NotInPieces {} }
}

// A piece that starts at a row's start, and can be read by itself, also ends at a row's end. So if
// the header and all the pieces can be read, none was cut inside quotes.
pub fn parse(file: io.File, piece_size: Size) -> (Layout, Rows) {
  require piece_size > 0

  size = file.size()
  var start = end_of_line(file, 0), places = List<(Int, Int)>()
  header = file.read_exact(0, start) else fail NotInPieces {}
  (layout, no_rows) = parse_plainly(header)
  while start < size {
    end = end_of_line(file, min(start + piece_size, size) - 1)
    if end <= start { fail NotInPieces {} }
    places.push((start, end))
    start = end
  }

  all = cores.fold(
    places,
    :in_order,
    no_rows,
    place => {
      padded = read_padded(file, place.0, place.1)
      quick_rows.parse(padded, layout)
        else parse_plainly(header + padded[..padded.size - padding]).1
    },
    (edit all, take piece) => all.append(piece),
  )

  (layout, all)
}
