import random
import system { FakeDisk }
import ./samples { header, listed, varied_lines }

with Fs, Disk, FileInfo, FileControl = FakeDisk.new()

fn in_pieces(text: [u8], piece_size: Size) -> List<Text> {
  Fs.files["farms.csv"] = text
  listed(parse(io.open("farms.csv"), piece_size).1)
}

type PieceSize = Int where 1 <= it <= 400

test "pieces of any size give what reading it whole does" (
  seed: Int,
  count: u8,
  piece_size: PieceSize,
) {
  var rng = random.new(seed)
  var lines = varied_lines(edit rng, count / 8)
  unusual = [
    "\n",
    ",,,,,,\n",
    "\"a,\"\"b\",\"East\",1,2,3,4,5\n",
    "\u{feff}c,East,1,2,3,4,5\n",
    "d".repeat(600) + ",,0,,,,\n",
  ]
  for line in unusual {
    if rng.chance(0.5) { lines.insert(rng.below(lines.size + 1), line) }
  }

  text = each("", "\u{feff}") + header + lines.join("") + each("", "last,West,1,2,3,4,5")
  expect in_pieces(text, piece_size) == listed(rows.parse(text).1)
}

test "a piece that's cut inside quotes, or has a mistake, isn't accepted" {
  line =
    each("\"a\nb,East,1,2,3,4,5\nc\",East,1,2,3,4,5\n", "a,East,1,2,3,4,x\n", "a,East,1,2,3,4,5\r")
  expect in_pieces(header + line, 1) fails NotInPieces {}
}
