// Reads lines of the usual kind, a column at a time. Anything else, such as a quote, a blank line
// or a mistake, makes it give up, and is left to the CSV library.
import masks
import unicode
import ./columns { Column }
import ./ids { Ids }
import ./rows { Layout, Rows }

// The lines have to be followed by this many zeros, so that whole words and vectors can be loaded.
pub const padding = 128

// `starts` has where each cell starts, a row at a time, and then where the next one would.
type Cells { padded: [u8], starts: List<u32>, width: Size, row_count: Size }

// Returns the cells' starts, and the number of lines.
simd fn find_cells(padded: [u8]) -> (List<u32>, Size)? {
  require padded.size <= u32.max_value()

  var starts = List.filled(padded.size / 4 + 66, u32(0)), count: Size = 1, lines = 0, odd: u64 = 0
  for at in 0..padded.size - padding by 64 {
    block = padded[at..at + 65]
    line_ends = masks.bitmask_x64(k => block[k] == '\n')
    var ends = line_ends | masks.bitmask_x64(k => block[k] == ',')
    odd |= masks.bitmask_x64(k => (block[k] == '"') | ((block[k] == '\r') & (block[k + 1] != '\n')))
    lines += line_ends.count_ones()

    // Writing 16 at a time, whether or not there are that many, saves a branch for each.
    if count + 64 > starts.size { starts.grow_by(starts.size, 0) }
    found = ends.count_ones()
    edit next = starts[count..count + 64]
    for group in 0..4 {
      for nth in 0..16 {
        next[16 * group + nth] = u32(at + 1 + masks.first_set_bit(ends))
        ends = masks.clear_first_set_bit(ends)
      }

      if ends == 0 { break }
    }

    count += found
  }

  starts.truncate(count)
  if odd == 0 { (starts, lines) } else { none }
}

fn Cells.of(padded: [u8], width: Size) -> Cells? {
  size = padded.size - padding
  if u32.of(padded.size) is none or not padded[..size].ends_with("\n") { return none }

  (starts, row_count) = try find_cells(padded)
  if starts.size != row_count * width + 1 { return none }
  for row in 1..=row_count {
    if padded[starts[row * width] - 1] != '\n' { return none }
  }

  Cells { padded, starts, width, row_count }
}

// Returns the cell's start and size, without its separator or the CR of a line's end.
inline fn Cells.place_of(self, row: Size, column: Size) -> (Size, Size) {
  cell = row * @width + column
  (start, end) = (Size(@starts[cell]), Size(@starts[cell + 1] - 1))
  has_return = column + 1 == @width and @padded[end - 1] == '\r'
  (start, end - start - Int(has_return))
}

inline fn Cells.text_of(self, start: Size, size: Size) -> Str {
  @padded[start..start + size].utf8() else panic("cells are cut from text at commas")
}

const each_byte: u64 = 0x0101_0101_0101_0101
const powers_of_ten = [1.0, 1e1, 1e2, 1e3, 1e4, 1e5, 1e6, 1e7]

// Each byte is a digit's value, and the lowest byte is the most significant.
inline fn value_of(digits: u64) -> F64 {
  pairs = (digits *% (1 + (10 << 8))) >> 8 & 0x00ff_00ff_00ff_00ff
  fours = (pairs *% (1 + (100 << 16))) >> 16 & 0x0000_ffff_0000_ffff
  F64(u32((fours *% (1 + (10_000 << 32))) >> 32))
}

// Reads up to eight characters that are all digits, but for one decimal point. The one division of
// exact numbers rounds just as `to_float` does.
inline fn short_amount(word: u64, size: Size) -> F64? {
  if not 1 <= size <= 8 { return none }

  digits = (word ^ ('0' * each_byte)) <<% (64 - 8 * size)
  others = (digits | (digits +% (0x76 * each_byte))) & (0x80 * each_byte)
  if others == 0 { return value_of(digits) }

  point = others.trailing_zeros() / 8
  if others.count_ones() > 1 or size == 1 or (digits >> (8 * point)) & 0xff != '.' ^ '0' {
    return none
  }

  before = digits & ((others >> 7) - 1)
  after = digits & ~((others <<% 1) -% 1)
  value_of(before << 8 | after) / powers_of_ten[7 - point]
}

fn Cells.amounts(self, column: Size, edit scratch: [F64]) -> Column? {
  for row, edit amount in scratch {
    (start, size) = @place_of(row, column)
    amount = short_amount(@padded.load_le64(start), size)
      else (rows.amount_in(@text_of(start, size)) catch _ { return none })
  }

  Column.of(scratch)
}

// Remembers what cells of up to 32 bytes were found to mean, since a district's name or a yes comes
// up again and again. A spelling may push another out of its slot.
type Spelling { words: [u64; 4], meaning: u32 }

const spelling_bits = 10

// Setting these bits of whatever follows a cell makes bytes that can't be in text.
const beyond: List<u8> = List.filled(32, u8(0)) + List.filled(32, u8(0xff))

inline fn Cells.look_up(self, column: Size, meaning_of: fn(Str) -> u32?) -> List<u32>? {
  // No cell is all separators.
  var known = [Spelling { words: [',' * each_byte; 4], meaning: 0 }; 1 << spelling_bits]
  var meanings = List.filled(@row_count, u32(0))
  for row, edit meaning in meanings {
    (start, size) = @place_of(row, column)
    if size > 32 {
      meaning = try meaning_of(@text_of(start, size))
      continue
    }

    (cell, ignored) = (@padded[start..start + 32], beyond[32 - size..64 - size])
    var words = [u64(0); 4], hash: u64 = 0
    for nth in 0..4 {
      words[nth] = cell.load_le64(8 * nth) | ignored.load_le64(8 * nth)
      hash = hash.rotate_left(13) ^ words[nth]
    }

    edit slot = known[((hash ^ (hash >> 29)) *% 0x9e37_79b9_7f4a_7c15) >> (64 - spelling_bits)]
    var differences: u64 = 0
    for nth in 0..4 { differences |= words[nth] ^ slot.words[nth] }
    if differences != 0 {
      slot = Spelling { words, meaning: try meaning_of(@text_of(start, size)) }
    }

    meaning = slot.meaning
  }

  meanings
}

fn Cells.ids(self, column: Size, text: Str) -> Ids? {
  var ids = Ids.new()
  ids.reserve(@row_count)
  for row in 0..@row_count {
    (start, size) = @place_of(row, column)
    id = unicode.trim(text[start..start + size])
    if id.is_empty() { return none }
    ids.push(id)
  }

  ids
}

// Gives what `rows.parse` would for these lines after the header, but doesn't look for repeated
// ids.
pub fn parse(padded: [u8], layout: Layout) -> Rows? {
  require padded.size >= padding

  text = try padded.utf8()
  cells = try Cells.of(padded, layout.names.size)
  var found = Rows { ids: try cells.ids(layout.farm, text) }
  districts = try cells.look_up(layout.district, cell => found.district_in(cell))
  found.districts = districts
  enrolled = try cells.look_up(
    layout.enrolled,
    cell => rows.yes_or_no_in(cell).map(is_yes => u32(Int(is_yes))),
  )
  found.enrolled = enrolled.map(meaning => meaning == 1)

  var scratch = List.filled(cells.row_count, 0.0)
  for column in layout.measurements {
    found.measurements.push(try cells.amounts(column, edit scratch))
  }

  for column in layout.harvests { found.harvests.push(try cells.amounts(column, edit scratch)) }
  found
}
