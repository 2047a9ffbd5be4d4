// The farms' ids, without an allocation for each.
import parallel

// UTF-8 has neither of these bytes.
const end_mark: u8 = 0xff
const long_mark: u8 = 0xfe

// A slot holds an id of up to eight bytes, padded with `end_mark`. For a longer one it holds a
// position in `long`, and then `long_mark`. Each id in `long` is followed by `end_mark`.
type Slot = [u8; 8]

// Selections share `long`.
pub type Ids { slots: List<Slot> = [], long: Frozen<List<u8>> = Frozen.of([]) }

fn long_slot(position: Size) -> Slot { (u64(long_mark) << 56 | u64(position)).le_bytes() }

inline fn position_in(slot: Slot) -> Size { Size(slot.load_le64(0) & 0xff_ffff_ffff_ffff) }

pub fn Ids.new() -> Ids { Ids {} }

pub fn Ids.size(self) -> Size { @slots.size }

pub fn Ids.reserve(edit self, more: Size) { @slots.reserve(more) }

pub inline fn Ids.push(edit self, id: Str) {
  if id.size <= 8 {
    padding = u64.max_value() <<% (4 * id.size) <<% (4 * id.size)
    @slots.push((id.bytes.load_le64_padded() | padding).le_bytes())
  } else {
    @slots.push(long_slot(@long.size))
    @long.edit_value(long => {
      long.extend(id.bytes)
      long.push(end_mark)
    })
  }
}

pub fn Ids.append(edit self, more: Ids) {
  if more.long.is_empty() { return @slots.extend(more.slots) }

  for slot in more.slots {
    @slots.push(if slot[7] == long_mark { long_slot(@long.size + position_in(slot)) } else { slot })
  }

  @long.edit_value(long => long.extend(more.long[..]))
}

// What `bytes_at` returns, for use in claims.
pub spec fn Ids.id(self, row: Int) -> [u8] {
  slot = @slots.get(row) else return []
  if slot[7] != long_mark { return slot[..8 - (~slot.load_le64(0)).leading_zeros() / 8] }

  rest = @long[min(position_in(slot), @long.size)..]
  rest[..rest.find_where(byte => byte == end_mark) else rest.size]
}

pub inline fn Ids.bytes_at(self, row: Size) -> [u8] {
  claim result == @id(row)

  if @slots[row][7] != long_mark {
    return @slots[row][..8 - (~@slots[row].load_le64(0)).leading_zeros() / 8]
  }

  rest = @long[position_in(@slots[row])..]
  rest[..rest.find_or_end(end_mark)]
}

pub inline fn Ids.prefetch(self, row: Size) { @slots.prefetch(row) }

pub fn Ids.at(self, row: Size) -> Str { @bytes_at(row).utf8() else panic("an id is text") }

pub fn Ids.select(self, rows: [u32]) -> Ids {
  claim result.size() == rows.size
  claim every nth, row in rows { result.id(nth) == @id(row) }

  Ids { slots: parallel.map(rows, row => @slots[row]), long: @long }
}

// Returns the id's eight bytes from `start` on as a big-endian number, with zeros after its end.
pub inline fn Ids.word_at(self, row: Size, start: Size) -> u64 {
  if @slots[row][7] != long_mark and start == 0 {
    word = @slots[row].load_be64(0)
    padding = (~word).trailing_zeros() / 8 * 8
    return if padding == 64 { 0 } else { word >> padding << padding }
  }

  id = @bytes_at(row)
  id[min(start, id.size)..].first_items(8).load_le64_padded().swap_bytes()
}
