import random
import ./samples { header, listed, varied_lines }

fn quickly(lines: [u8]) -> List<Text>? {
  (layout, _) = rows.parse(header) catch _ { panic("the header is valid") }
  listed(try parse(lines + List.filled(padding, u8(0)), layout))
}

test "reads what the CSV library does" (seed: Int, count: u8) {
  var rng = random.new(seed)
  lines = varied_lines(edit rng, 1 + count / 4).join("")
  expect quickly(lines.bytes) == listed(rows.parse(header + lines).1)
}

test "a damaged line is read as the CSV library reads it, or left to it" (
  seed: Int,
  position: u8,
  other: u8,
) {
  var rng = random.new(seed)
  var lines = varied_lines(edit rng, 1).join("").into_bytes()
  lines[Int(position) % lines.size] = each(other, ',', '"', '\r', '\n', '.', '-', ' ', '/', ':', 0)
  if quickly(lines) is some(found) {
    text = lines.utf8() else panic("it isn't text")
    expect found == listed(rows.parse(header + text).1)
  }
}

test "cells can't slide from one line to another, and may all be blank" {
  expect quickly("a,East,1,1,2,3\n4,b,East,1,1,2,3,4\n") is none
  expect quickly("a,East,1\n1,2,3,4\n") is none
  expect quickly("a,,1,,,,\n".repeat(99))?.size == 99
  expect quickly(",,,,,,\n".repeat(99)) is none
}

test "a short amount is what to_float gives" (seed: Int) {
  var rng = random.new(seed)
  for size in 0..=9 {
    cell = List.filled_by(size, _ => "0123456789.".bytes[rng.below(11)])
    word = (cell + "9.,9.,9.".bytes).load_le64(0)
    expect short_amount(word, size) == if size <= 8 { cell.to_float() } else { none }
  }
}
