// Sorts ids as text, by sorting numbers that each hold a few bytes of an id and its row.
part proofs/id_order

import parallel
import sorted/numbers
import ./ids { Ids }

pub type Repeated {}

// Ids that still tie after this many bits, or that tie with only a few others, are just compared.
const most_bits = 512
const least_for_keys = 4

// A longer list is split in two, for two cores to sort.
const most_for_one_core = 1 << 16

// Returns the id's bits from `bit` on, followed by zeros. At least 57 of them are there.
inline fn window(ids: Ids, row: Size, bit: Size) -> u64 { ids.word_at(row, bit / 8) <<% (bit % 8) }

// Returns how many bits all the ids start with.
fn shared_bits(ids: Ids, keys: [u64]) -> Size {
  for bit in 0..most_bits by 64 {
    first = window(ids, 0, bit)
    differing = parallel.reduce(
      keys,
      u64(0),
      (found, row) => found | (window(ids, Size(row), bit) ^ first),
      (a, b) => a | b,
    )
    if differing != 0 { return bit + differing.leading_zeros() }
  }

  most_bits
}

// The low `row_bits` of a key are its row, and the others are a window on its id.
type Keys { ids: read Ids, row_bits: Int where 7 <= it <= 32 }

inline fn Keys.row_of(self, key: u64) -> u32 { u32(key & ((u64(1) << @row_bits) - 1)) }

spec fn Keys.rows_in(self, keys: [u64]) -> [u32] { keys.map(key => @row_of(key)) }

spec fn Keys.has_same_rows(self, keys: [u64], others: [u64]) -> Bool {
  is_permutation(@rows_in(keys), @rows_in(others))
}

inline fn Keys.load(self, edit keys: [u64], bit: Size) {
  claim @rows_in(keys) == @rows_in(old keys)
  claim every at, key in keys { @row_of(key) == @row_of((old keys)[at]) }

  for edit key in keys {
    row = @row_of(key)
    key = (window(@ids, row, bit) >> @row_bits << @row_bits) | row
  }
}

// The ids agree up to `bit`.
fn Keys.break_tie(self, edit keys: [u64], bit: Size) {
  claim if succeeds { @has_same_rows(keys, old keys) }

  if keys.size >= least_for_keys and bit < most_bits {
    @load(edit keys, bit)
    @sort(edit keys, bit)
    return
  }

  keys.sort_with((a, b) => @ids.bytes_at(@row_of(a)).less(@ids.bytes_at(@row_of(b))))
  for at in 1..keys.size {
    if @ids.bytes_at(@row_of(keys[at - 1])) == @ids.bytes_at(@row_of(keys[at])) { fail Repeated {} }
  }
}

// Moves the lower keys to the front, without parting any that tie, and returns how many there are.
fn Keys.split(self, edit keys: [u64]) -> Size {
  claim is_permutation(keys, old keys)

  sample = List.filled_by(255, nth => keys[nth * keys.size / 255]).sorted()
  pivot = sample[127] >> @row_bits << @row_bits
  var lower: Size = 0
  for at in 0..keys.size {
    key = keys[at]
    keys[at] = keys[lower]
    keys[lower] = key
    lower += Int(key < pivot)
  }

  lower
}

fn Keys.sort_both(self, edit low: [u64], edit high: [u64], bit: Size) {
  claim if succeeds {
    @has_same_rows(low, old low) and @has_same_rows(high, old high)
  }

  _ = parallel.both_complete(() => @sort(edit low, bit), () => @sort(edit high, bit))
}

// The keys are sorted by their windows from `bit` on.
fn Keys.break_ties(self, edit keys: [u64], bit: Size) {
  claim if succeeds { @has_same_rows(keys, old keys) }

  var start: Size = 0
  for end in 1..=keys.size {
    if end < keys.size and (keys[end] ^ keys[start]) >> @row_bits == 0 { continue }
    spec before = keys
    if end - start > 1 { @break_tie(edit keys[start..end], bit + 64 - @row_bits) }
    proof part_keeps_rows(self, keys, before, start, end)
    start = end
  }
}

// The keys hold windows from `bit` on.
fn Keys.sort(self, edit keys: [u64], bit: Size) {
  claim if succeeds { @has_same_rows(keys, old keys) }

  if keys.size > most_for_one_core {
    lower = @split(edit keys)
    spec parted = keys
    prove @has_same_rows(parted, old keys)
    if lower > keys.size / 4 {
      @sort_both(edit keys[..lower], edit keys[lower..], bit)
      proof halves_keep_rows(self, keys, parted, lower)
      return
    }
  }

  numbers.sort_u64s(edit keys)
  @break_ties(edit keys, bit)
}

// Returns the rows in the order of their ids, or fails if two have the same one.
pub fn rows_of(ids: Ids) -> List<u32> {
  // No row is lost or repeated.
  claim if succeeds {
    is_permutation(result.map(row => Int(row)), range_list(0, ids.size()))
  }

  if ids.size() == 0 { return [] }

  layout = Keys { ids, row_bits: max(7, u32(ids.size()).bit_width()) }
  var keys = parallel.filled_by(ids.size(), row => u64(row))
  bit = shared_bits(ids, keys)
  prove every row, key in keys { layout.row_of(key) == row }
  keys.parallel_chunks(16384, (_, edit part) => { layout.load(edit part, bit) })

  spec loaded = layout.rows_in(keys)
  prove loaded.map(row => Int(row)) == range_list(0, ids.size())
  layout.sort(edit keys, bit)
  parallel.map(keys, key => layout.row_of(key))
}
