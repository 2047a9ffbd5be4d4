// Who is paired with whom: audits of drawn surveys, then ties, then the distance limit.
import random
import server/scenarios { read_file, run_command, write_file }
import ../audit { Row, add_codes, any_rows }
import ../samples { header, header_without_harvests }
import ./command { run_with_pairs, with_farms }
import ./surveys { in_other_units }

type Few = Int where 1 <= it <= 4

fn expect_sound_run(rows: [Row], reuse: Int, max_distance: F64) {
  write_file("farms.csv", header + rows.map(row => "{row.known()},1\n").join(""))
  result = run_command("farms.csv --reuse {reuse} --max-distance {max_distance} --pairs pairs.csv")
  audit.expect_sound(rows, reuse, max_distance, result.stdout, read_file("pairs.csv") else "")
}

// Farms that all measure the same, numbered from 1 in the order of these harvests.
fn same_farms(prefix: Str, enrolled: Str, harvests: [Int]) -> Text {
  List
    .filled_by(harvests.size, nth => "{prefix}{nth + 1},Tafo,{enrolled},256,15,4,{harvests[nth]}\n")
    .join("")
}

// The ages have a standard deviation of 10.
const ages_survey = header_without_harvests + """
  E1,Tafo,yes,300,13,3
  F1,Tafo,no,300,21,3
  F2,Suhum,no,300,5,3
  F3,Suhum,no,300,7,3
  F4,Suhum,no,300,29,3
  """

test "every pair, tie and reason is borne out by the file's own rows" (
  seed: Int,
  count: u8,
  spread: Few,
  reuse: Few,
  reach: u8,
) with scenarios {
  var rng = random.new(seed)
  rows = any_rows(edit rng, count / 4, spread * spread)
  with_farms("", () => expect_sound_run(rows, reuse, F64(reach % 12) / 4.0))
}

test "they're borne out when some amounts are codes, zeros or about ten times the median" (
  seed: Int,
  count: u8,
  spread: Few,
) with scenarios {
  var rng = random.new(seed)
  var rows = any_rows(edit rng, count / 4, spread * spread)
  add_codes(edit rng, edit rows)
  with_farms("", () => expect_sound_run(rows, 1, 2.0))
}

test "they're borne out when the limit is exactly some farm's nearest distance" (
  seed: Int,
  count: u8,
  spread: Few,
) with scenarios {
  var rng = random.new(seed)
  rows = any_rows(edit rng, count / 4, spread * spread)
  limit = rng.choice(audit.nearest_distances(rows)) else return
  with_farms("", () => expect_sound_run(rows, 1, limit))
}

test "they're borne out in a district that's large enough for the grid and the tree"
    with scenarios {
  set_time_limit(120s)
  var rng = random.new(each(0..3))
  rows = any_rows(edit rng, 400, each(2, 9))
  with_farms("", () => expect_sound_run(rows, each(1, 2), 1.5))
}

test "moving the decimal point, or counting from another zero, changes no pair" (
  seed: Int,
  count: u8,
  spread: Few,
) with scenarios {
  var rng = random.new(seed)
  rows = any_rows(edit rng, count / 4, spread * spread)

  // Counted from 1 or more, no amount is over ten times another.
  with_farms(in_other_units(rows, 1, 0), () => {
    expected = run_with_pairs().pairs
    exponent = [-1, -2, -7, -90, 80][rng.below(5)]
    write_file("farms.csv", in_other_units(rows, 7 * Int(10).pow(rng.below(15)), exponent))
    expect run_with_pairs().pairs == expected
  })
}

test "a tie goes to the lower lot, in any order of rows" (seed: Int) with scenarios {
  // The draw is e9, e2, e10 and o9, o10. The acreages' standard deviation is 1.9408.
  var lines =
    "e9,A,1,1,1,4 e10,A,1,1,1,4.0 e2,A,1,1,1,4 o9,A,0,1,1,5 o10,A,0,1,1,5e0 z,B,0,1,1,9".words()
      .list()
  var rng = random.new(seed)
  rng.shuffle(edit lines)
  with_farms(header + lines.map(line => "{line},{rng.below(9)}\n").join(""), () => {
    _ = run_command("farms.csv --pairs pairs.csv")
    expect (read_file("pairs.csv") else "").lines()[1..] == [
      "e10,A,,,the close farms all reached the reuse limit,o9,A,0.5153",
      "e2,A,o10,0.5153,,o9,A,0.5153",
      "e9,A,o9,0.5153,,o9,A,0.5153",
    ]
  })
}

test "numbering the farms by harvest doesn't move the estimate" with scenarios {
  enrolled = same_farms("E", "yes", [280, 300, 290, 310])
  outside = same_farms("F", "no", [185, 205, 225, 245, 265, 285, 305, 325])
  with_farms(header + enrolled + outside, () => {
    result = run_command("farms.csv")
    expect result.exit_code == 0
    expect result.stdout.contains("Estimated difference: +40.00 (standard error 18.48)\n")
  })
}

test "the draw picks the enrolled farms too, and they're still listed by id" with scenarios {
  enrolled = same_farms("E", "yes", [280, 300, 330, 310, 250, 270])
  with_farms(header + enrolled + same_farms("F", "no", [240, 265]), () => {
    result = run_with_pairs()
    used_up = "the close farms all reached the reuse limit"
    expect result.exit_code == 0
      and result.pairs == [
        "E1,Tafo,F1,0.0000,,F2,Tafo,0.0000",
        "E2,Tafo,,,{used_up},F2,Tafo,0.0000",
        "E3,Tafo,F2,0.0000,,F2,Tafo,0.0000",
        "E4,Tafo,,,{used_up},F2,Tafo,0.0000",
        "E5,Tafo,,,{used_up},F2,Tafo,0.0000",
        "E6,Tafo,,,{used_up},F2,Tafo,0.0000",
      ]

    expect result.report.contains(
      [2, 4, 5, 6].map(number => "  E{number}  Tafo  {used_up}\n").join("")
    )
    expect result.report.contains("Estimated difference: +52.50 (standard error 12.50)\n")
  })
}

test "a lot is drawn from the trimmed id, in UTF-8" with scenarios {
  lines = """
    Abena,Suhum,yes,320,10,2,370
    Kofi,Suhum,yes,320,10,2,340
    Yaw,Suhum,yes,320,10,2,395
      Adjoa ,Suhum,no,320,10,2,300
    Koné,Suhum,no,320,10,2,335
    Esi,Suhum,no,320,10,2,320
    Akua,Suhum,no,320,10,2,290
    """

  with_farms(header + lines, () => {
    result = run_command("farms.csv --reuse 2")
    expect result.exit_code == 0 and result.stdout.contains("their comparisons 323.33.\n")
    expect result.stdout.contains("Estimated difference: +45.00 (standard error 37.80)\n")
  })
}

test "farms that are a year either side of an enrolled one tie" with scenarios {
  lines = "E,Tafo,yes,300,11,3\nA,Tafo,no,300,10,3\nB,Tafo,no,300,12,3\nC,Tafo,no,300,30,3\n"
  with_farms(header_without_harvests + lines, () => {
    result = run_with_pairs()
    expect result.exit_code == 1 and result.pairs == ["E,Tafo,A,0.1049,,A,Tafo,0.1049"]
  })
}

test "equal and opposite gaps tie in several measurements, and in decimals" with scenarios {
  lines = """
    E1,Tafo,yes,256,15,3.2,300
    F1,Tafo,no,246,16,3.1,250
    F2,Tafo,no,266,14,3.3,275
    E2,Tafo,yes,384,8,6.4,430
    F3,Tafo,no,384,8,6.2,380
    F4,Tafo,no,384,8,6.6,395
    E3,Tafo,yes,128,30,1.5,170
    F5,Tafo,no,138,28,1.5,140
    F6,Tafo,no,118,32,1.5,115
    E4,Tafo,yes,320,25,2.4,355
    F7,Tafo,no,320,24,2.6,325
    F8,Tafo,no,320,26,2.2,310
    E5,Tafo,yes,192,10,7.3,240
    F9,Tafo,no,200,10,7.4,205
    F10,Tafo,no,184,10,7.2,190
    E6,Tafo,yes,448,20,4.8,470
    F11,Tafo,no,448,22,4.8,440
    F12,Tafo,no,448,18,4.8,455
    """

  with_farms(header + lines, () => {
    result = run_with_pairs()
    expect result.exit_code == 0
      and result.pairs == [
        "E1,Tafo,F2,0.1925,,F2,Tafo,0.1925",
        "E2,Tafo,F4,0.1970,,F4,Tafo,0.1970",
        "E3,Tafo,F6,0.5229,,F6,Tafo,0.5229",
        "E4,Tafo,F8,0.1312,,F8,Tafo,0.1312",
        "E5,Tafo,F9,0.1168,,F9,Tafo,0.1168",
        "E6,Tafo,F11,0.5186,,F11,Tafo,0.5186",
      ]

    expect result.report.contains("Estimated difference: +37.89 (standard error 2.48)\n")
  })
}

test "enrolled farms either side of an outside one tie, and so do the nearest anywhere"
    with scenarios {
  lines = """
    E1,Tafo,yes,300,20,2.1
    E3,Tafo,yes,300,20,2.3
    F1,Tafo,no,300,20,2.2
    E2,Offinso,yes,300,20,6.7
    F2,Juaboso,no,300,20,6.5
    F3,Juaboso,no,300,20,6.9
    F4,Suhum,no,300,20,6.9
    """

  with_farms(header_without_harvests + lines, () => {
    result = run_with_pairs()
    expect result.exit_code == 1
      and result.pairs == [
        "E2,Offinso,,,its district has no usable outside farm,F3,Juaboso,0.0821",
        "E1,Tafo,,,the close farms all reached the reuse limit,F1,Tafo,0.0410",
        "E3,Tafo,F1,0.0410,,F1,Tafo,0.0410",
      ]
  })
}

test "a pair exactly at the distance limit is made, and one just past it isn't" with scenarios {
  (text, limit, less) = each(
    (ages_survey[..], "0.8", "0.79999"),
    (ages_survey.replace("F3,Suhum", "F3,Tafo")[..], "0.6", "0.599999"),
  )

  with_farms(text, () => {
    at = run_command("farms.csv --max-distance {limit}")
    expect at.exit_code == 1 and at.stdout.contains("Matched 1 of 1 enrolled farm.\n")
    expect at.stdout.contains("Pairs are {limit}00 apart on average, and {limit}00 at most.\n")
    past = run_command("farms.csv --max-distance {less}")
    expect past.exit_code == 1 and past.stdout.contains("Matched 0 of 1 enrolled farm.\n")
    expect past.stdout.contains("  E1  Tafo  the nearest in its district is too far ({limit}00)\n")
  })
}
