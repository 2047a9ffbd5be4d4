part of id_order

proof fn halves_keep_rows(layout: Keys, keys: [u64], others: [u64], cut: Int) {
  require 0 <= cut <= keys.size == others.size
  require layout.has_same_rows(keys[..cut], others[..cut])
  require layout.has_same_rows(keys[cut..], others[cut..])
  claim layout.has_same_rows(keys, others)

  prove layout.rows_in(keys) == layout.rows_in(keys[..cut]) + layout.rows_in(keys[cut..])
}

proof fn part_keeps_rows(layout: Keys, keys: [u64], others: [u64], start: Int, end: Int) {
  require 0 <= start <= end <= keys.size == others.size
  require keys[..start] == others[..start] and keys[end..] == others[end..]
  require layout.has_same_rows(keys[start..end], others[start..end])
  claim layout.has_same_rows(keys, others)

  halves_keep_rows(layout, keys[..end], others[..end], start)
}
