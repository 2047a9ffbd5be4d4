// What --pairs saves, and the columns that --harvests adds to it.
import random
import server/scenarios { read_file, run_command, write_file }
import ../samples { as_csv, header, sample_farms, scramble_harvests }
import ./command { Run, expect_pairs_and_report, refused, run_with_pairs, with_farms }
import ./surveys { lopsided_survey, small_survey, trimming_heading }

const five_pairs_survey = """
  farm,district,enrolled,earlier_yield,tree_age,acreage,later_harvest_2026
  E1,Tafo,yes,250,12,3,310.10
  E2,Tafo,yes,300,20,5,287.5
  E3,Tafo,yes,200,25,4,240
  E4,Suhum,yes,280,16,2,365
  E5,Suhum,yes,220,9,6,0
  C5,Tafo,no,252,12,3,300
  C4,Tafo,no,297,20,5,300.0
  C3,Tafo,no,201,25,4,240
  C2,Suhum,no,279,16,2,290.25
  C1,Suhum,no,223,9,6,215
  C6,Suhum,no,120,30,1,111

  """

const five_pairs_report = """
  Farms
    5 enrolled, 6 outside the program
    Measured on: earlier_yield, tree_age, acreage

  Matching (reuse limit 1, distance at most 2)
    district  enrolled  matched  usable outside  used
    Suhum            2        2               3     2
    Tafo             3        3               3     3
    Matched 5 of 5 enrolled farms.
    Pairs are 0.042 apart on average, and 0.064 at most.
    With no districts or reuse limit, the average would be 0.042.

  Unmatched enrolled farms: 0

  Balance before matching
    mean of        enrolled  outside  difference  variance ratio
    earlier_yield     250.0    228.7      +0.397           0.418  both differ
    tree_age          16.40    18.67      -0.315           0.639  means differ
    acreage           4.000    3.500      +0.289           0.714  means differ

  Balance after matching
    mean of        enrolled  outside  difference  variance ratio
    earlier_yield     250.0    250.4      -0.010           1.100  alike
    tree_age          16.40    16.40       0.000           1.000  alike
    acreage           4.000    4.000       0.000           1.000  alike
    The standard: means within 0.1 standard deviations, variances within a factor of 2.
    The pairs meet it.

  Difference in later_harvest_2026
    Over 5 pairs, enrolled farms averaged 240.52 and their comparisons 269.05.
    The pairs' remaining differences explain -0.28 of that gap.
    Estimated difference: -28.25 (standard error 48.65)
    95% confidence interval: -163.32 to +106.83

  An estimate is for the matched farms, and allows only for what was measured.

  """

test "the pairs file has a row for each enrolled farm" with scenarios {
  with_farms(small_survey.replace("f,East", "\"=f,1\",East"), () => {
    expect run_command("farms.csv --pairs pairs.csv").exit_code == 0
    expect read_file("pairs.csv") == """
      farm,district,comparison,distance,unmatched_reason,nearest_anywhere,nearest_district,nearest_distance
      a,East,p,0.1660,,r,West,0.0000
      b,East,q,0.1660,,s,West,0.0000
      e,North,,,its district has no usable outside farm,r,West,0.8301
      c,West,r,0.1660,,p,East,0.0000
      d,West,s,0.1660,,q,East,0.0000
      "'=f,1","East","","","tree_age is blank","","",""

      """
  })
}

test "the pairs file can't replace the farms, and a failure to save it is reported" with scenarios {
  with_farms(small_survey, () => {
    expect run_command("farms.csv --pairs ./farms.csv")
      == refused("--pairs would overwrite the farms")
    expect read_file("farms.csv") == small_survey
    lost = run_command("farms.csv --pairs missing/pairs.csv")
    expect lost.exit_code == 3 and lost.stderr.starts_with("farm-match: the pairs weren't saved: ")
  })
}

test "without --harvests, the pairs file has none" with scenarios {
  pairs = """
    farm,district,comparison,distance,unmatched_reason,nearest_anywhere,nearest_district,nearest_distance
    E4,Suhum,C2,0.0212,,C2,Suhum,0.0212
    E5,Suhum,C1,0.0636,,C1,Suhum,0.0636
    E1,Tafo,C5,0.0424,,C5,Tafo,0.0424
    E2,Tafo,C4,0.0636,,C4,Tafo,0.0636
    E3,Tafo,C3,0.0212,,C3,Tafo,0.0212

    """

  expect_pairs_and_report(five_pairs_survey, "", pairs, five_pairs_report)
}

test "--harvests needs --pairs, and takes no value" with scenarios {
  with_farms(five_pairs_survey, () => {
    expect run_command("farms.csv --harvests") == refused("--harvests needs --pairs (see --help)")
    expect run_command("farms.csv --pairs pairs.csv --harvests={each("true", "2026")}").exit_code
      == 2
    expect read_file("pairs.csv") is none
  })
}

test "--harvests adds each pair's harvests and their difference" with scenarios {
  pairs = """
    farm,district,comparison,distance,unmatched_reason,nearest_anywhere,nearest_district,nearest_distance,later_harvest_2026,comparison_later_harvest_2026,difference_later_harvest_2026
    E4,Suhum,C2,0.0212,,C2,Suhum,0.0212,365,290.25,74.75
    E5,Suhum,C1,0.0636,,C1,Suhum,0.0636,0,215,-215
    E1,Tafo,C5,0.0424,,C5,Tafo,0.0424,310.1,300,10.1
    E2,Tafo,C4,0.0636,,C4,Tafo,0.0636,287.5,300,-12.5
    E3,Tafo,C3,0.0212,,C3,Tafo,0.0212,240,240,0

    """

  expect_pairs_and_report(five_pairs_survey, "--harvests", pairs, five_pairs_report)
}

test "the harvests come after trimmed_reason" with scenarios {
  pairs = """
    farm,district,comparison,distance,unmatched_reason,nearest_anywhere,nearest_district,nearest_distance,trimmed_reason,later_harvest_2026,comparison_later_harvest_2026,difference_later_harvest_2026
    E4,Suhum,C2,0.0212,,C2,Suhum,0.0212,,365,290.25,74.75
    E5,Suhum,C1,0.0636,,C1,Suhum,0.0636,,0,215,-215
    E1,Tafo,C5,0.0424,,C5,Tafo,0.0424,,310.1,300,10.1
    E2,Tafo,C4,0.0636,,C4,Tafo,0.0636,,287.5,300,-12.5
    E3,Tafo,C3,0.0212,,C3,Tafo,0.0212,,240,240,0

    """

  section = trimming_heading(20) + "  None is needed.\n"
  stdout = five_pairs_report.replace("\nDifference in", "{section}\nDifference in")
  expect_pairs_and_report(five_pairs_survey, "--trim 20 --harvests", pairs, stdout)
}

test "a row has all three figures for a harvest, or none" with scenarios {
  farms = """
    farm,district,enrolled,earlier_yield,tree_age,acreage,later_harvest_2026,later_harvest_2027
    E1,Tafo,yes,250,12,3,300,320
    E2,Tafo,yes,300,20,5,,355
    E3,Tafo,yes,200,25,4,236,251
    E4,Suhum,yes,280,16,2,330,341
    E5,Suhum,yes,220,9,6,255,270
    E6,Suhum,yes,260,22,3,290,299
    E7,Offinso,yes,240,15,4,280,290
    E8,Tafo,yes,270,,4,305,315
    C1,Tafo,no,250,12,3,255,260
    C2,Tafo,no,300,20,5,310,305
    C3,Tafo,no,200,25,4,204,NA
    C4,Suhum,no,280,16,2,283,290
    C5,Suhum,no,220,9,6,260,228
    C6,Suhum,no,260,22,3,251,262

    """

  pairs = """
    farm,district,comparison,distance,unmatched_reason,nearest_anywhere,nearest_district,nearest_distance,later_harvest_2026,comparison_later_harvest_2026,difference_later_harvest_2026,later_harvest_2027,comparison_later_harvest_2027,difference_later_harvest_2027
    E7,Offinso,,,its district has no usable outside farm,C1,Tafo,1.0446,,,,,,
    E4,Suhum,C4,0.0000,,C4,Suhum,0.0000,330,283,47,341,290,51
    E5,Suhum,C5,0.0000,,C5,Suhum,0.0000,255,260,-5,270,228,42
    E6,Suhum,C6,0.0000,,C6,Suhum,0.0000,290,251,39,299,262,37
    E1,Tafo,C1,0.0000,,C1,Tafo,0.0000,300,255,45,320,260,60
    E2,Tafo,C2,0.0000,,C2,Tafo,0.0000,,,,355,305,50
    E3,Tafo,C3,0.0000,,C3,Tafo,0.0000,236,204,32,,,
    E8,Tafo,,,tree_age is blank,,,,,,,,,

    """

  stdout = """
    Farms
      8 enrolled, 6 outside the program
      Measured on: earlier_yield, tree_age, acreage

    Matching (reuse limit 1, distance at most 2)
      district  enrolled  matched  usable outside  used
      Offinso          1        0               0     0
      Suhum            3        3               3     3
      Tafo             4        3               3     3
      Matched 6 of 8 enrolled farms.
      Pairs are 0.000 apart on average, and 0.000 at most.
      With no districts or reuse limit, the average would be 0.000.

    Unmatched enrolled farms: 2
      E7  Offinso  its district has no usable outside farm
      E8  Tafo     tree_age is blank

    Balance before matching
      mean of        enrolled  outside  difference  variance ratio
      earlier_yield     250.0    251.7      -0.047           0.847  alike
      tree_age          17.00    17.33      -0.057           0.854  alike
      acreage           3.857    3.833      +0.017           0.835  alike

    Balance after matching
      mean of        enrolled  outside  difference  variance ratio
      earlier_yield     251.7    251.7       0.000           1.000  alike
      tree_age          17.33    17.33       0.000           1.000  alike
      acreage           3.833    3.833       0.000           1.000  alike
      The standard: means within 0.1 standard deviations, variances within a factor of 2.
      The pairs meet it.

    Difference in later_harvest_2026
      Left out for a blank harvest: 1 pair.
      Over 5 pairs, enrolled farms averaged 282.20 and their comparisons 250.60.
      The pairs' remaining differences explain 0.00 of that gap.
      Estimated difference: +31.60 (standard error 9.52)
      95% confidence interval: +5.18 to +58.02

    Difference in later_harvest_2027
      Left out for a blank harvest: 1 pair.
      Over 5 pairs, enrolled farms averaged 317.00 and their comparisons 269.00.
      The pairs' remaining differences explain 0.00 of that gap.
      Estimated difference: +48.00 (standard error 3.96)
      95% confidence interval: +37.00 to +59.00

    An estimate is for the matched farms, and allows only for what was measured.

    """

  expect_pairs_and_report(farms, "--harvests", pairs, stdout)
}

test "a reused comparison's harvest is in each of its rows" with scenarios {
  farms = """
    farm,district,enrolled,earlier_yield,tree_age,acreage,later_harvest
    E1,Tafo,yes,249,12,3,290
    E2,Tafo,yes,251,12,3,241
    E3,Tafo,yes,300,20,5,352
    E4,Tafo,yes,200,25,4,233
    E5,Tafo,yes,280,16,2,318
    C1,Tafo,no,250,12,3,253.5
    C2,Tafo,no,300,20,5,296
    C3,Tafo,no,200,25,4,207
    C4,Tafo,no,280,16,2,281
    C5,Tafo,no,150,8,7,160

    """

  pairs = """
    farm,district,comparison,distance,unmatched_reason,nearest_anywhere,nearest_district,nearest_distance,later_harvest,comparison_later_harvest,difference_later_harvest
    E1,Tafo,C1,0.0234,,C1,Tafo,0.0234,290,253.5,36.5
    E2,Tafo,C1,0.0234,,C1,Tafo,0.0234,241,253.5,-12.5
    E3,Tafo,C2,0.0000,,C2,Tafo,0.0000,352,296,56
    E4,Tafo,C3,0.0000,,C3,Tafo,0.0000,233,207,26
    E5,Tafo,C4,0.0000,,C4,Tafo,0.0000,318,281,37

    """

  stdout = """
    Farms
      5 enrolled, 5 outside the program
      Measured on: earlier_yield, tree_age, acreage

    Matching (reuse limit 2, distance at most 2)
      district  enrolled  matched  usable outside  used
      Tafo             5        5               5     4
      Matched 5 of 5 enrolled farms.
      Pairs are 0.009 apart on average, and 0.023 at most.
      With no districts or reuse limit, the average would be 0.009.

    Unmatched enrolled farms: 0

    Balance before matching
      mean of        enrolled  outside  difference  variance ratio
      earlier_yield     256.0    236.0      +0.394           0.384  both differ
      tree_age          17.00    16.20      +0.130           0.701  means differ
      acreage           3.400    4.200      -0.506           0.351  both differ

    Balance after matching
      mean of        enrolled  outside  difference  variance ratio
      earlier_yield     256.0    256.0       0.000           1.000  alike
      tree_age          17.00    17.00       0.000           1.000  alike
      acreage           3.400    3.400       0.000           1.000  alike
      The standard: means within 0.1 standard deviations, variances within a factor of 2.
      The pairs meet it.

    Difference in later_harvest
      Over 5 pairs, enrolled farms averaged 286.80 and their comparisons 258.20.
      The pairs' remaining differences explain 0.00 of that gap.
      Estimated difference: +28.60 (standard error 11.15)
      95% confidence interval: -19.35 to +76.55

    An estimate is for the matched farms, and allows only for what was measured.

    """

  expect_pairs_and_report(farms, "--reuse 2 --harvests", pairs, stdout)
}

test "pairs that all share one comparison have their figures, but no estimate" with scenarios {
  farms = """
    farm,district,enrolled,earlier_yield,tree_age,acreage,later_harvest
    E1,Tafo,yes,250,12,3,310
    E2,Tafo,yes,250,12,3,287.5
    C1,Tafo,no,250,12,3,262
    C2,Tafo,no,180,25,6,190
    C3,Suhum,no,320,19,2,330
    C4,Suhum,no,210,8,5,221

    """

  pairs = """
    farm,district,comparison,distance,unmatched_reason,nearest_anywhere,nearest_district,nearest_distance,later_harvest,comparison_later_harvest,difference_later_harvest
    E1,Tafo,C1,0.0000,,C1,Tafo,0.0000,310,262,48
    E2,Tafo,C1,0.0000,,C1,Tafo,0.0000,287.5,262,25.5

    """

  stdout = """
    Farms
      2 enrolled, 4 outside the program
      Measured on: earlier_yield, tree_age, acreage

    Matching (reuse limit 2, distance at most 2)
      district  enrolled  matched  usable outside  used
      Suhum            0        0               2     0
      Tafo             2        2               2     1
      Matched 2 of 2 enrolled farms.
      Pairs are 0.000 apart on average, and 0.000 at most.
      With no districts or reuse limit, the average would be 0.000.

    Unmatched enrolled farms: 0

    Balance before matching
      mean of        enrolled  outside  difference  variance ratio
      earlier_yield     250.0    240.0      +0.234           0.000  both differ
      tree_age          12.00    16.00      -0.751           0.000  both differ
      acreage           3.000    4.000      -0.775           0.000  both differ

    Balance after matching
      mean of        enrolled  outside  difference  variance ratio
      earlier_yield     250.0    250.0       0.000           1.000  alike
      tree_age          12.00    12.00       0.000           1.000  alike
      acreage           3.000    3.000       0.000           1.000  alike
      The standard: means within 0.1 standard deviations, variances within a factor of 2.
      The pairs meet it.

    Difference in later_harvest
      No estimate: it needs harvested pairs with two different outside farms.

    """

  expect_pairs_and_report(farms, "--reuse 2 --harvests", pairs, stdout, exit_code: 1)
}

test "figures have up to six places, and columns are named as in the report" with scenarios {
  farms = """
    farm,district,enrolled,Later Harvest Tonnes,earlier_yield,tree_age,acreage,later_harvest_grams
    E1,Tafo,yes,0.3000004,250,12,3,3e5
    E2,Tafo,yes,0.3512346,300,20,5,1351234.6
    E3,Tafo,yes,0.2400001,200,25,4,240000
    E4,Tafo,yes,0.30002,280,16,2,300020
    E5,Tafo,yes,0.26,220,9,6,260000.000
    C1,Tafo,no,0.2499996,250,12,3,2.5e5
    C2,Tafo,no,0.31,300,20,5,1310000.3
    C3,Tafo,no,0.2400003,200,25,4,241000
    C4,Tafo,no,0.3,280,16,2,300000
    C5,Tafo,no,0.260003,220,9,6,220000

    """

  pairs = """
    farm,district,comparison,distance,unmatched_reason,nearest_anywhere,nearest_district,nearest_distance,later_harvest_tonnes,comparison_later_harvest_tonnes,difference_later_harvest_tonnes,later_harvest_grams,comparison_later_harvest_grams,difference_later_harvest_grams
    E1,Tafo,C1,0.0000,,C1,Tafo,0.0000,0.3,0.25,0.050001,300000,250000,50000
    E2,Tafo,C2,0.0000,,C2,Tafo,0.0000,0.351235,0.31,0.041235,1351234.6,1310000.3,41234.3
    E3,Tafo,C3,0.0000,,C3,Tafo,0.0000,0.24,0.24,0,240000,241000,-1000
    E4,Tafo,C4,0.0000,,C4,Tafo,0.0000,0.30002,0.3,0.00002,300020,300000,20
    E5,Tafo,C5,0.0000,,C5,Tafo,0.0000,0.26,0.260003,-0.000003,260000,220000,40000

    """

  stdout = """
    Farms
      5 enrolled, 5 outside the program
      Measured on: earlier_yield, tree_age, acreage

    Matching (reuse limit 1, distance at most 2)
      district  enrolled  matched  usable outside  used
      Tafo             5        5               5     5
      Matched 5 of 5 enrolled farms.
      Pairs are 0.000 apart on average, and 0.000 at most.
      With no districts or reuse limit, the average would be 0.000.

    Unmatched enrolled farms: 0

    Balance before matching
      mean of        enrolled  outside  difference  variance ratio
      earlier_yield     250.0    250.0       0.000           1.000  alike
      tree_age          16.40    16.40       0.000           1.000  alike
      acreage           4.000    4.000       0.000           1.000  alike

    Balance after matching
      mean of        enrolled  outside  difference  variance ratio
      earlier_yield     250.0    250.0       0.000           1.000  alike
      tree_age          16.40    16.40       0.000           1.000  alike
      acreage           4.000    4.000       0.000           1.000  alike
      The standard: means within 0.1 standard deviations, variances within a factor of 2.
      The pairs meet it.

    Difference in later_harvest_tonnes
      Over 5 pairs, enrolled farms averaged 0.29025 and their comparisons 0.27200.
      The pairs' remaining differences explain 0.00000 of that gap.
      Estimated difference: +0.01825 (standard error 0.01126)
      95% confidence interval: -0.01301 to +0.04951

    Difference in later_harvest_grams
      Over 5 pairs, enrolled farms averaged 490251 and their comparisons 464200.
      The pairs' remaining differences explain 0 of that gap.
      Estimated difference: +26051 (standard error 10973)
      95% confidence interval: -4414 to +56516

    An estimate is for the matched farms, and allows only for what was measured.

    """

  expect_pairs_and_report(farms, "--harvests", pairs, stdout)
}

test "a survey with no later harvest gains no columns" with scenarios {
  farms = """
    farm,district,enrolled,earlier_yield,tree_age,acreage
    E1,Tafo,yes,250,12,3
    E2,Tafo,yes,300,20,5
    E3,Tafo,yes,200,25,4
    E4,Tafo,yes,280,16,2
    C1,Tafo,no,252,12,3
    C2,Tafo,no,297,20,5
    C3,Tafo,no,201,25,4
    C4,Tafo,no,278,16,2

    """

  pairs = """
    farm,district,comparison,distance,unmatched_reason,nearest_anywhere,nearest_district,nearest_distance
    E1,Tafo,C1,0.0619,,C1,Tafo,0.0619
    E2,Tafo,C2,0.0928,,C2,Tafo,0.0928
    E3,Tafo,C3,0.0309,,C3,Tafo,0.0309
    E4,Tafo,C4,0.0619,,C4,Tafo,0.0619

    """

  stdout = """
    Farms
      4 enrolled, 4 outside the program
      Measured on: earlier_yield, tree_age, acreage

    Matching (reuse limit 1, distance at most 2)
      district  enrolled  matched  usable outside  used
      Tafo             4        4               4     4
      Matched 4 of 4 enrolled farms.
      Pairs are 0.062 apart on average, and 0.093 at most.
      With no districts or reuse limit, the average would be 0.062.

    Unmatched enrolled farms: 0

    Balance before matching
      mean of        enrolled  outside  difference  variance ratio
      earlier_yield     257.5    257.0      +0.012           1.091  alike
      tree_age          18.25    18.25       0.000           1.000  alike
      acreage           3.500    3.500       0.000           1.000  alike

    Balance after matching
      mean of        enrolled  outside  difference  variance ratio
      earlier_yield     257.5    257.0      +0.012           1.091  alike
      tree_age          18.25    18.25       0.000           1.000  alike
      acreage           3.500    3.500       0.000           1.000  alike
      The standard: means within 0.1 standard deviations, variances within a factor of 2.
      The pairs meet it.

    There is no later_harvest column to compare.

    """

  expect_pairs_and_report(farms, "--harvests", pairs, stdout)
}

test "a trimmed pair has no figures, and nor has any pair if the groups are too different"
    with scenarios {
  with_farms(lopsided_survey, () => {
    result = run_with_pairs("--trim 20 --harvests")
    expect result.exit_code == 0 and result.pairs.count(row => not row.ends_with(",,,")) == 12
    expect result.pairs[4]
      == "E14,Suhum,F12,1.0485,,F07,Tafo,0.6493,lower acreage than its comparison,,,"
    expect result.pairs[5] == "E15,Suhum,F08,0.2844,,F08,Suhum,0.2844,,331,264,67"

    options = each("", "--trim 19")
    plain = run_with_pairs(options)
    expect run_with_pairs("{options} --harvests")
      == Run { exit_code: 1, pairs: plain.pairs.map(row => "{row},,,"), report: plain.report }
  })
}

test "a harvest whose blanks spoil the balance has no figures, but the others do" with scenarios {
  farms = header.replace("later_harvest", "later_harvest_1,later_harvest_2") + """
    a,East,yes,300,10,2,320,321
    b,East,yes,300,10,14,330,331
    c,West,yes,300,10,1,,341
    d,West,yes,300,10,13,370,371
    p,East,no,300,10,1,300,301
    q,East,no,300,10,13,300,302
    r,West,no,300,10,2,300,303
    s,West,no,300,10,14,,304
    """

  with_farms(farms, () => {
    result = run_with_pairs("--harvests")
    expect result.exit_code == 1
    expect result.pairs.map(row => row.split(',').list()[8..].join(","))
      == [",,,321,301,20", ",,,331,302,29", ",,,341,303,38", ",,,371,304,67"]
  })
}

test "a run that fails the standard saves the same pairs file, whatever the harvests" (seed: Int)
    with scenarios {
  var rng = random.new(seed)
  var sample = sample_farms(edit rng, 60)
  with_farms(as_csv(sample), () => {
    first = run_with_pairs("--harvests")
    scramble_harvests(edit rng, edit sample)
    if first.report.contains("don't meet it") {
      write_file("farms.csv", as_csv(sample))
      expect run_with_pairs("--harvests") == first
    }
  })
}

test "odd names are escaped, and a negative difference beside them isn't" with scenarios {
  farms =
    five_pairs_survey.replace("E2,", "=E2,").replace("later_harvest_2026", "\"later_harvest,=kg\"")
  with_farms(farms, () => {
    expect run_command("farms.csv --harvests --pairs pairs.csv").exit_code == 0
    saved = read_file("pairs.csv") else ""
    expect saved.contains(
      `,nearest_distance,"later_harvest,'=kg","comparison_later_harvest,'=kg","difference_later_harvest,'=kg"`
    )
    expect saved.lines().has(`"'=E2","Tafo","C4","0.0636","","C4","Tafo","0.0636",287.5,300,-12.5`)
  })
}

test "a row that's quoted has its empty trimmed_reason quoted, but not its figures" with scenarios {
  farms = """
    farm,district,enrolled,earlier_yield,tree_age,acreage,later_harvest
    E1,Tafo,yes,250,12,3,310
    =E2,Tafo,yes,300,20,5,287.4
    E3,Tafo,yes,200,25,4,243
    E4,Tafo,yes,280,16,2,365
    C1,Tafo,no,252,12,3,262
    C2,Tafo,no,297,20,5,301
    ID7,Tafo,no,201,25,4,204
    C4,Tafo,no,278,16,2,290
    C5,Tafo,no,150,28,6,160

    """

  pairs = """
    farm,district,comparison,distance,unmatched_reason,nearest_anywhere,nearest_district,nearest_distance,trimmed_reason,later_harvest,comparison_later_harvest,difference_later_harvest
    "'=E2","Tafo","C2","0.0783","","C2","Tafo","0.0783","",287.4,301,-13.6
    E1,Tafo,C1,0.0522,,C1,Tafo,0.0522,,310,262,48
    "E3","Tafo","ID7","0.0261","","ID7","Tafo","0.0261","",243,204,39
    E4,Tafo,C4,0.0522,,C4,Tafo,0.0522,,365,290,75

    """

  stdout = """
    Farms
      4 enrolled, 5 outside the program
      Measured on: earlier_yield, tree_age, acreage

    Matching (reuse limit 1, distance at most 2)
      district  enrolled  matched  usable outside  used
      Tafo             4        4               5     4
      Matched 4 of 4 enrolled farms.
      Pairs are 0.052 apart on average, and 0.078 at most.
      With no districts or reuse limit, the average would be 0.052.

    Unmatched enrolled farms: 0

    Balance before matching
      mean of        enrolled  outside  difference  variance ratio
      earlier_yield     257.5    235.6      +0.418           0.527  means differ
      tree_age          18.25    20.20      -0.323           0.733  means differ
      acreage           3.500    4.000      -0.346           0.667  means differ

    Balance after matching
      mean of        enrolled  outside  difference  variance ratio
      earlier_yield     257.5    257.0      +0.012           1.091  alike
      tree_age          18.25    18.25       0.000           1.000  alike
      acreage           3.500    3.500       0.000           1.000  alike
      The standard: means within 0.1 standard deviations, variances within a factor of 2.
      The pairs meet it.

    Trimming (at most 10% of the pairs, goal for means 0.08)
      None is needed.

    Difference in later_harvest
      Over 4 pairs, enrolled farms averaged 301.35 and their comparisons 264.25.
      The pairs' remaining differences explain +0.51 of that gap.
      Estimated difference: +36.59 (standard error 19.19)
      95% confidence interval: -24.48 to +97.66

    An estimate is for the matched farms, and allows only for what was measured.

    """

  expect_pairs_and_report(farms, "--trim 10 --harvests", pairs, stdout)
}
