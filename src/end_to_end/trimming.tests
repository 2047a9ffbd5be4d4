// Which pairs --trim lets go, and what the report and the pairs file then say.
import server/scenarios { CommandResult, read_file, run_command }
import ../samples { header, header_without_harvests }
import ./command { expect_pairs_and_report, run_with_pairs, with_farms }
import ./surveys { lopsided_survey, trimming_heading }

const lopsided_matching = """
  Farms
    18 enrolled, 26 outside the program
    Measured on: earlier_yield, tree_age, acreage

  Matching (reuse limit 1, distance at most 2)
    district  enrolled  matched  usable outside  used
    Suhum            7        5               9     5
    Tafo            11       10              17    10
    Matched 15 of 18 enrolled farms.
    Pairs are 0.815 apart on average, and 1.347 at most.
    With no districts or reuse limit, the average would be 0.692.

  Unmatched enrolled farms: 3
    E03  Suhum  the nearest in its district is too far (3.202)
    E05  Suhum  the close farms all reached the reuse limit
    E07  Tafo   tree_age is blank

  Balance before matching
    mean of        enrolled  outside  difference  variance ratio
    earlier_yield     266.2    246.9      +0.390           1.222  means differ
    tree_age          20.59    19.69      +0.186           1.043  means differ
    acreage           4.124    3.996      +0.116           0.774  means differ

  Balance after matching
    mean of        enrolled  outside  difference  variance ratio
    earlier_yield     253.3    249.7      +0.096           0.820  alike
    tree_age          20.67    21.00      -0.072           1.709  alike
    acreage           4.033    4.180      -0.157           1.511  means differ
    The standard: means within 0.1 standard deviations, variances within a factor of 2.
    The pairs don't meet it.

  """

const lopsided_trimming = """
    Trimmed 3 of 15 pairs.
    E14  Suhum  lower acreage than its comparison
    E17  Suhum  higher earlier_yield than its comparison
    E10  Tafo   lower tree_age than its comparison

  Balance after trimming
    mean of        enrolled  outside  difference  variance ratio
    earlier_yield     255.0    252.1      +0.079           0.512  alike
    tree_age          21.42    21.42       0.000           1.435  alike
    acreage           4.108    4.175      -0.066           1.591  alike
    The kept pairs meet the standard.

  The average enrolled farm
                    kept  trimmed  unmatched
    farms             12        3          2
    earlier_yield  255.0    246.7      362.5
    tree_age       21.42    17.67      20.00
    acreage        4.108    3.733      4.800

  """

const too_different = """

  Difference in later_harvest
    No estimate: the groups remain too different.
    A larger --trim or --reuse, or a smaller --max-distance, may bring them closer.

  """

const lopsided_pairs = """
  farm,district,comparison,distance,unmatched_reason,nearest_anywhere,nearest_district,nearest_distance,trimmed_reason
  E03,Suhum,,,the nearest in its district is too far (3.202),F11,Tafo,2.1553,
  E05,Suhum,,,the close farms all reached the reuse limit,F18,Tafo,0.6945,
  E06,Suhum,F16,0.3904,,F16,Suhum,0.3904,
  E12,Suhum,F06,0.9012,,F21,Tafo,0.6409,
  E14,Suhum,F12,1.0485,,F07,Tafo,0.6493,lower acreage than its comparison
  E15,Suhum,F08,0.2844,,F08,Suhum,0.2844,
  E17,Suhum,F04,1.0795,,F18,Tafo,0.4265,higher earlier_yield than its comparison
  E01,Tafo,F17,0.8796,,F17,Tafo,0.8796,
  E02,Tafo,F15,0.5843,,F15,Tafo,0.5843,
  E04,Tafo,F05,1.0031,,F14,Suhum,0.7237,
  E08,Tafo,F21,1.0031,,F21,Tafo,1.0031,
  E09,Tafo,F11,0.8632,,F11,Tafo,0.8632,
  E10,Tafo,F20,1.3465,,F08,Suhum,1.1952,lower tree_age than its comparison
  E11,Tafo,F09,0.9573,,F23,Tafo,0.9107,
  E13,Tafo,F23,0.4085,,F23,Tafo,0.4085,
  E16,Tafo,F22,0.4918,,F22,Tafo,0.4918,
  E18,Tafo,F24,0.9807,,F12,Suhum,0.9213,
  E07,Tafo,,,tree_age is blank,,,,

  """

// E6 spoils the balance, E7 is set aside, E8 has no outside farm, and two lack a second harvest.
const two_seasons_survey = """
  farm,district,enrolled,earlier_yield,tree_age,acreage,later_harvest_2025,later_harvest_2026
  E1,Tafo,yes,250,12,3,310,322
  E2,Tafo,yes,300,20,5,335,351
  E3,Tafo,yes,200,25,4,243,
  E4,Suhum,yes,280,16,2,365,340
  E5,Suhum,yes,220,9,6,270,
  E6,Suhum,yes,330,18,4,390,395
  E7,Suhum,yes,9999,14,3,305,310
  E8,Offinso,yes,240,22,5,281,290
  C1,Tafo,no,240,12,3,262,255
  C2,Tafo,no,291,20,5,301,296
  C3,Tafo,no,214,25,4,204,221
  C4,Suhum,no,273,16,2,290,281
  C5,Suhum,no,231,9,6,215,240
  C6,Suhum,no,278,18,4,283,279
  C7,Suhum,no,150,28,7,160,158

  """

test "--trim is a whole number from 0 to 50" with scenarios {
  with_farms(lopsided_survey, () => {
    result = run_command("farms.csv --trim {each("51", "-1", "2.5", "20%", "1e1", "all", "")}")
    expect result.exit_code == 2 and result.stdout.is_empty() and result.stderr.contains("--trim")
  })
}

test "trimming a few pairs earns an estimate" with scenarios {
  estimate = """

    Difference in later_harvest
      Over 12 pairs, enrolled farms averaged 298.67 and their comparisons 250.75.
      The pairs' remaining differences explain +2.37 of that gap.
      Estimated difference: +45.55 (standard error 3.64)
      95% confidence interval: +37.53 to +53.56

    An estimate is for the kept farms, and allows only for what was measured.

    """

  with_farms(lopsided_survey, () => {
    stdout = lopsided_matching + trimming_heading(20) + lopsided_trimming + estimate
    expect run_command("farms.csv --trim 20") == CommandResult { stdout }
  })
}

test "nothing is trimmed if the allowance runs out, or if there's none" with scenarios {
  with_farms(lopsided_survey, () => {
    all_kept = "  Trimming up to 2 pairs doesn't reach the goal, so all are kept.\n"
    stdout = lopsided_matching + trimming_heading(19) + all_kept + too_different
    expect run_command("farms.csv --trim 19") == CommandResult { exit_code: 1, stdout }
    expect run_command(each("farms.csv --trim 0", "farms.csv"))
      == CommandResult { exit_code: 1, stdout: lopsided_matching + too_different }
  })
}

test "pairs that meet the standard aren't trimmed to reach the goal" with scenarios {
  estimate = """

    Difference in later_harvest
      Over 15 pairs, enrolled farms averaged 298.67 and their comparisons 251.00.
      The pairs' remaining differences explain +2.58 of that gap.
      Estimated difference: +45.09 (standard error 3.13)
      95% confidence interval: +38.32 to +51.85

    An estimate is for the matched farms, and allows only for what was measured.

    """

  matching = lopsided_matching
    .replace("0.774  means differ", "0.774  alike")
    .replace("1.511  means differ", "1.511  alike")
    .replace("within 0.1 ", "within 0.16 ")
    .replace("don't meet", "meet")
  with_farms(lopsided_survey, () => {
    stdout = matching + trimming_heading(20, "0.128") + "  None is needed.\n" + estimate
    expect run_command("farms.csv --max-difference 0.16 --trim 20") == CommandResult { stdout }
  })
}

test "meeting the standard on the way to the goal isn't enough" with scenarios {
  // Two trimmed pairs leave a difference of 0.093, and it takes a third to get to 0.079.
  with_farms(lopsided_survey, () => {
    expect run_command("farms.csv --trim 19").stdout.contains("so all are kept.\n")
    expect run_command("farms.csv --trim 19 --max-difference 0.12").stdout.contains("Trimmed 2 of")
  })
}

test "trimming never leaves fewer than two pairs" with scenarios {
  (count, allowed) = each((0, "0 pairs"), (1, "0 pairs"), (2, "1 pair"))
  lines = ["a,A,yes,1,1,1,1\np,A,no,1,1,1,1\n", "b,B,yes,1,1,9,1\nq,B,no,1,1,5,1\n"]
  with_farms(header + lines[..count].join(""), () => {
    result = run_command("farms.csv --trim 50")
    expect result.exit_code == 1
    expect result.stdout.contains("up to {allowed} doesn't reach the goal, so all are kept.\n")
  })
}

test "blank harvests leave out kept pairs, and the rest need only meet the standard"
    with scenarios {
  second_season = """
    311 328 486 305 364 302 376 NA 373 299 290 268 328 268 349 265 378 268 190 312 329 288
    271 154 209 257 213 291 330 201 244 291 268 298 250 275 212 242 245 235 249 242 209 283
    """

  harvests = second_season.words().map(cell => cell.replace("NA", ""))
  blanked = lopsided_survey.replace("4.1,363", "4.1,").replace("4.4,164", "4.4,")
  lines = List.filled_by(harvests.size, row => "{blanked.lines()[row + 1]},{harvests[row]}\n")
  columns = header.replace("later_harvest", "later_harvest_2025,later_harvest_2026")
  findings = """

    Difference in later_harvest_2025
      Left out for a blank harvest: 1 pair.
      Over 11 pairs, enrolled farms averaged 303.36 and their comparisons 258.64.
      The pairs' remaining differences explain -0.63 of that gap.
      Estimated difference: +45.35 (standard error 3.84)
      95% confidence interval: +36.80 to +53.91

    Difference in later_harvest_2026
      Left out for a blank harvest: 1 pair.
      No estimate: the pairs that remain are too different.
      mean of        enrolled  outside  difference  variance ratio
      earlier_yield     258.2    255.0      +0.085           0.472  spreads differ
      tree_age          22.27    21.91      +0.084           1.144  alike
      acreage           4.091    4.127      -0.034           1.642  alike

    An estimate is for the kept farms, and allows only for what was measured.

    """

  with_farms(columns + lines.join(""), () => {
    stdout = lopsided_matching + trimming_heading(50) + lopsided_trimming + findings
    expect run_command("farms.csv --trim 50") == CommandResult { exit_code: 1, stdout }
  })
}

test "tied measurements go by the table's order, and tied pairs by the draw" with scenarios {
  lines = """
    E1,D1,yes,295,47,6.2
    F1,D1,no,295,41,5.6
    E2,D2,yes,285,16,3.1
    F2,D2,no,285,10,2.5
    E3,D3,yes,265,18,4.9
    F3,D3,no,265,18,4.3
    E4,D4,yes,315,24,3.9
    F4,D4,no,315,24,3.9
    E5,D5,yes,230,18,2.6
    F5,D5,no,230,19,2.6
    E6,D6,yes,270,34,5.5
    F6,D6,no,270,28,5.5
    E7,D7,yes,225,4,3.3
    F7,D7,no,225,6,3.3
    E8,D8,yes,235,11,3.3
    F8,D8,no,235,11,3.4
    E9,D9,yes,265,40,1.9
    F9,D9,no,265,40,2.1

    """

  stdout = """
    Farms
      9 enrolled, 9 outside the program
      Measured on: earlier_yield, tree_age, acreage

    Matching (reuse limit 1, distance at most 2)
      district  enrolled  matched  usable outside  used
      D1               1        1               1     1
      D2               1        1               1     1
      D3               1        1               1     1
      D4               1        1               1     1
      D5               1        1               1     1
      D6               1        1               1     1
      D7               1        1               1     1
      D8               1        1               1     1
      D9               1        1               1     1
      Matched 9 of 9 enrolled farms.
      Pairs are 0.329 apart on average, and 0.674 at most.
      With no districts or reuse limit, the average would be 0.329.

    Unmatched enrolled farms: 0

    Balance before matching
      mean of        enrolled  outside  difference  variance ratio
      earlier_yield     265.0    265.0       0.000           1.000  alike
      tree_age          23.56    21.89      +0.125           1.250  means differ
      acreage           3.856    3.689      +0.125           1.250  means differ

    Balance after matching
      mean of        enrolled  outside  difference  variance ratio
      earlier_yield     265.0    265.0       0.000           1.000  alike
      tree_age          23.56    21.89      +0.125           1.250  means differ
      acreage           3.856    3.689      +0.125           1.250  means differ
      The standard: means within 0.1 standard deviations, variances within a factor of 2.
      The pairs don't meet it.

    Trimming (at most 50% of the pairs, goal for means 0.08)
      Trimmed 3 of 9 pairs.
      E1  D1  higher acreage than its comparison
      E2  D2  higher acreage than its comparison
      E6  D6  higher tree_age than its comparison

    Balance after trimming
      mean of        enrolled  outside  difference  variance ratio
      earlier_yield     255.8    255.8       0.000           1.000  alike
      tree_age          19.17    19.67      -0.041           1.085  alike
      acreage           3.317    3.267      +0.054           1.630  alike
      The kept pairs meet the standard.

    The average enrolled farm
                      kept  trimmed  unmatched
      farms              6        3          0
      earlier_yield  255.8    283.3          -
      tree_age       19.17    32.33          -
      acreage        3.317    4.933          -

    There is no later_harvest column to compare.

    """

  with_farms(header_without_harvests + lines, () => {
    expect run_command("farms.csv --trim 50") == CommandResult { stdout }
  })
}

test "unusual farms are trimmed when only the spreads differ" with scenarios {
  lines = """
    E01,Offinso,yes,235,28,3.3,301
    E02,Offinso,yes,255,10,3.4,323
    E03,Offinso,yes,215,19,5.1,270
    E04,Offinso,yes,220,21,5.0,254
    E05,Offinso,yes,255,10,3.7,282
    E06,Offinso,yes,270,16,2.0,305
    E07,Offinso,yes,330,20,3.1,378
    E08,Offinso,yes,255,19,4.6,311
    E09,Offinso,yes,205,26,2.9,264
    E10,Offinso,yes,305,17,3.2,341
    E11,Offinso,yes,315,7,4.6,360
    E12,Offinso,yes,265,24,2.3,315
    F01,Offinso,no,315,19,5.0,310
    F02,Offinso,no,300,21,3.3,314
    F03,Offinso,no,280,20,6.0,305
    F04,Offinso,no,255,26,3.5,246
    F05,Offinso,no,280,13,3.3,304
    F06,Offinso,no,205,17,5.2,203
    F07,Offinso,no,295,15,3.0,298
    F08,Offinso,no,180,17,5.1,193
    F09,Offinso,no,275,21,5.6,278
    F10,Offinso,no,280,24,3.8,290
    F11,Offinso,no,265,30,4.5,263
    F12,Offinso,no,245,19,2.4,287
    F13,Offinso,no,260,19,1.7,277
    F14,Offinso,no,290,27,2.0,313

    """

  stdout = """
    Farms
      12 enrolled, 14 outside the program
      Measured on: earlier_yield, tree_age, acreage

    Matching (reuse limit 2, distance at most 2)
      district  enrolled  matched  usable outside  used
      Offinso         12       12              14     9
      Matched 12 of 12 enrolled farms.
      Pairs are 0.960 apart on average, and 1.938 at most.
      With no districts or reuse limit, the average would be 0.945.

    Unmatched enrolled farms: 0

    Balance before matching
      mean of        enrolled  outside  difference  variance ratio
      earlier_yield     260.4    266.1      -0.148           1.186  alike
      tree_age          18.08    20.57      -0.436           1.889  both differ
      acreage           3.600    3.886      -0.236           0.557  spreads differ

    Balance after matching
      mean of        enrolled  outside  difference  variance ratio
      earlier_yield     260.4    265.4      -0.137           1.461  alike
      tree_age          18.08    18.58      -0.089           2.031  spreads differ
      acreage           3.600    3.458      +0.123           0.658  spreads differ
      The standard: means within 0.25 standard deviations, variances within a factor of 1.5.
      The pairs don't meet it.

    Trimming (at most 40% of the pairs, goal for means 0.2)
      Trimmed 3 of 12 pairs.
      E08  Offinso  unusual acreage in its comparison
      E09  Offinso  lower earlier_yield than its comparison
      E11  Offinso  unusual tree_age

    Balance after trimming
      mean of        enrolled  outside  difference  variance ratio
      earlier_yield     261.1    263.3      -0.060           1.080  alike
      tree_age          18.33    18.67      -0.060           1.330  alike
      acreage           3.456    3.389      +0.059           0.765  alike
      The kept pairs meet the standard.

    The average enrolled farm
                      kept  trimmed  unmatched
      farms              9        3          0
      earlier_yield  261.1    258.3          -
      tree_age       18.33    17.33          -
      acreage        3.456    4.033          -

    Difference in later_harvest
      Over 9 pairs, enrolled farms averaged 307.67 and their comparisons 273.56.
      The pairs' remaining differences explain -2.46 of that gap.
      Estimated difference: +36.57 (standard error 7.01)
      95% confidence interval: +17.11 to +56.03

    An estimate is for the kept farms, and allows only for what was measured.

    """

  with_farms(header + lines, () => {
    options = "--reuse 2 --max-difference 0.25 --max-variance-ratio 1.5 --trim 40"
    expect run_command("farms.csv {options}") == CommandResult { stdout }
  })
}

test "the pairs file says why a pair was trimmed, if trimming is allowed" with scenarios {
  with_farms(lopsided_survey, () => {
    _ = run_command("farms.csv --trim 20 --pairs pairs.csv")
    expect read_file("pairs.csv") == lopsided_pairs

    untrimmed = lopsided_pairs.lines().map(line => "{line.cut_last(',').0}")
    _ = run_command("farms.csv --trim 19 --pairs pairs.csv")
    expect read_file("pairs.csv")
      == "{untrimmed[0]},trimmed_reason\n" + untrimmed[1..].map(line => "{line},\n").join("")
    _ = run_command("farms.csv --trim 0 --pairs pairs.csv")
    expect read_file("pairs.csv") == untrimmed.map(line => "{line}\n").join("")
  })
}

test "an odd column name in a reason breaks neither the pairs file nor the report" with scenarios {
  with_farms(lopsided_survey.replace("earlier_yield", "\"earlier_yield,\u{1b}kg\""), () => {
    result = run_with_pairs("--trim 20")
    expect result.pairs[6].ends_with(",\"higher earlier_yield,\u{1b}kg than its comparison\"")
    expect result.report.contains("  E17  Suhum  higher earlier_yield,")
      and not result.report.contains("\u{1b}")
  })
}

test "without trimming, pairs that are too different show neither season's harvests"
    with scenarios {
  pairs = """
    farm,district,comparison,distance,unmatched_reason,nearest_anywhere,nearest_district,nearest_distance,later_harvest_2025,comparison_later_harvest_2025,difference_later_harvest_2025,later_harvest_2026,comparison_later_harvest_2026,difference_later_harvest_2026
    E8,Offinso,,,its district has no usable outside farm,C6,Suhum,0.9806,,,,,,
    E4,Suhum,C4,0.1745,,C4,Suhum,0.1745,,,,,,
    E5,Suhum,C5,0.2742,,C5,Suhum,0.2742,,,,,,
    E6,Suhum,C6,1.2961,,C2,Tafo,0.9020,,,,,,
    E1,Tafo,C1,0.2492,,C1,Tafo,0.2492,,,,,,
    E2,Tafo,C2,0.2243,,C2,Tafo,0.2243,,,,,,
    E3,Tafo,C3,0.3489,,C3,Tafo,0.3489,,,,,,
    E7,Suhum,,,earlier_yield is over ten times the median,,,,,,,,,

    """

  stdout = """
    Farms
      8 enrolled, 7 outside the program
      Measured on: earlier_yield, tree_age, acreage

    Matching (reuse limit 1, distance at most 2)
      district  enrolled  matched  usable outside  used
      Offinso          1        0               0     0
      Suhum            4        3               4     3
      Tafo             3        3               3     3
      Matched 6 of 8 enrolled farms.
      Pairs are 0.428 apart on average, and 1.296 at most.
      With no districts or reuse limit, the average would be 0.362.

    Unmatched enrolled farms: 2
      E8  Offinso  its district has no usable outside farm
      E7  Suhum    earlier_yield is over ten times the median

    Balance before matching
      mean of        enrolled  outside  difference  variance ratio
      earlier_yield     260.0    239.6      +0.434           0.901  means differ
      tree_age          17.43    18.29      -0.138           0.687  means differ
      acreage           4.143    4.429      -0.185           0.613  means differ

    Balance after matching
      mean of        enrolled  outside  difference  variance ratio
      earlier_yield     263.3    254.5      +0.216           2.621  both differ
      tree_age          16.67    16.67       0.000           1.000  alike
      acreage           4.000    4.000       0.000           1.000  alike
      The standard: means within 0.1 standard deviations, variances within a factor of 2.
      The pairs don't meet it.

    Difference in later_harvest_2025
      No estimate: the groups remain too different.
      A larger --trim or --reuse, or a smaller --max-distance, may bring them closer.

    Difference in later_harvest_2026
      No estimate: the groups remain too different.
      A larger --trim or --reuse, or a smaller --max-distance, may bring them closer.

    """

  expect_pairs_and_report(two_seasons_survey, "--harvests", pairs, stdout, exit_code: 1)
}

test "trimming can earn one season's estimate and figures, and not the other's" with scenarios {
  pairs = """
    farm,district,comparison,distance,unmatched_reason,nearest_anywhere,nearest_district,nearest_distance,trimmed_reason,later_harvest_2025,comparison_later_harvest_2025,difference_later_harvest_2025,later_harvest_2026,comparison_later_harvest_2026,difference_later_harvest_2026
    E8,Offinso,,,its district has no usable outside farm,C6,Suhum,0.9806,,,,,,,
    E4,Suhum,C4,0.1745,,C4,Suhum,0.1745,,365,290,75,,,
    E5,Suhum,C5,0.2742,,C5,Suhum,0.2742,,270,215,55,,,
    E6,Suhum,C6,1.2961,,C2,Tafo,0.9020,higher earlier_yield than its comparison,,,,,,
    E1,Tafo,C1,0.2492,,C1,Tafo,0.2492,,310,262,48,,,
    E2,Tafo,C2,0.2243,,C2,Tafo,0.2243,,335,301,34,,,
    E3,Tafo,C3,0.3489,,C3,Tafo,0.3489,,243,204,39,,,
    E7,Suhum,,,earlier_yield is over ten times the median,,,,,,,,,,

    """

  stdout = """
    Farms
      8 enrolled, 7 outside the program
      Measured on: earlier_yield, tree_age, acreage

    Matching (reuse limit 1, distance at most 2)
      district  enrolled  matched  usable outside  used
      Offinso          1        0               0     0
      Suhum            4        3               4     3
      Tafo             3        3               3     3
      Matched 6 of 8 enrolled farms.
      Pairs are 0.428 apart on average, and 1.296 at most.
      With no districts or reuse limit, the average would be 0.362.

    Unmatched enrolled farms: 2
      E8  Offinso  its district has no usable outside farm
      E7  Suhum    earlier_yield is over ten times the median

    Balance before matching
      mean of        enrolled  outside  difference  variance ratio
      earlier_yield     260.0    239.6      +0.434           0.901  means differ
      tree_age          17.43    18.29      -0.138           0.687  means differ
      acreage           4.143    4.429      -0.185           0.613  means differ

    Balance after matching
      mean of        enrolled  outside  difference  variance ratio
      earlier_yield     263.3    254.5      +0.216           2.621  both differ
      tree_age          16.67    16.67       0.000           1.000  alike
      acreage           4.000    4.000       0.000           1.000  alike
      The standard: means within 0.1 standard deviations, variances within a factor of 2.
      The pairs don't meet it.

    Trimming (at most 20% of the pairs, goal for means 0.08)
      Trimmed 1 of 6 pairs.
      E6  Suhum  higher earlier_yield than its comparison

    Balance after trimming
      mean of        enrolled  outside  difference  variance ratio
      earlier_yield     250.0    249.8      +0.005           1.714  alike
      tree_age          16.40    16.40       0.000           1.000  alike
      acreage           4.000    4.000       0.000           1.000  alike
      The kept pairs meet the standard.

    The average enrolled farm
                      kept  trimmed  unmatched
      farms              5        1          1
      earlier_yield  250.0    330.0      240.0
      tree_age       16.40    18.00      22.00
      acreage        4.000    4.000      5.000

    Difference in later_harvest_2025
      Over 5 pairs, enrolled farms averaged 304.60 and their comparisons 254.40.
      The pairs' remaining differences explain +0.25 of that gap.
      Estimated difference: +49.95 (standard error 9.02)
      95% confidence interval: +24.92 to +74.98

    Difference in later_harvest_2026
      Left out for a blank harvest: 2 pairs.
      No estimate: the pairs that remain are too different.
      mean of        enrolled  outside  difference  variance ratio
      earlier_yield     276.7    268.0      +0.340           0.947  means differ
      tree_age          16.00    16.00       0.000           1.000  alike
      acreage           3.333    3.333       0.000           1.000  alike

    An estimate is for the kept farms, and allows only for what was measured.

    """

  expect_pairs_and_report(two_seasons_survey, "--trim 20 --harvests", pairs, stdout, exit_code: 1)
}
