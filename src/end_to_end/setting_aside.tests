// Which farms take no part, and how they're listed or counted.
import random
import server/scenarios { CommandResult, run_command, write_file }
import ../audit { add_codes, any_rows }
import ./command { expect_pairs_and_report, run_with_pairs, with_farms }
import ./surveys { in_other_units }

test "a pair of codes for unknown doesn't pass the balance check for the rest" with scenarios {
  farms = """
    farm,district,enrolled,earlier_yield,tree_age,acreage,later_harvest
    E1,Tafo,yes,300,12,3,345
    E2,Tafo,yes,320,20,5,358
    E3,Tafo,yes,340,25,4,384
    E4,Tafo,yes,310,16,2,349
    E5,Tafo,yes,9999,18,6,330
    C1,Tafo,no,262,12,3,260
    C2,Tafo,no,279,20,5,283
    C3,Tafo,no,299,25,4,301
    C4,Tafo,no,268,16,2,270
    C5,Tafo,no,9999,18,6,291

    """

  pairs = """
    farm,district,comparison,distance,unmatched_reason,nearest_anywhere,nearest_district,nearest_distance
    E1,Tafo,C1,1.7435,,C1,Tafo,1.7435
    E2,Tafo,C2,1.8811,,C2,Tafo,1.8811
    E3,Tafo,C3,1.8811,,C3,Tafo,1.8811
    E4,Tafo,C4,1.9270,,C4,Tafo,1.9270
    E5,Tafo,,,earlier_yield is over ten times the median,,,

    """

  stdout = """
    Farms
      5 enrolled, 5 outside the program
      Measured on: earlier_yield, tree_age, acreage
      Set aside for earlier_yield over ten times the median: 1 outside farm

    Matching (reuse limit 1, distance at most 2)
      district  enrolled  matched  usable outside  used
      Tafo             5        4               4     4
      Matched 4 of 5 enrolled farms.
      Pairs are 1.858 apart on average, and 1.927 at most.
      With no districts or reuse limit, the average would be 1.858.

    Unmatched enrolled farms: 1
      E5  Tafo  earlier_yield is over ten times the median

    Balance before matching
      mean of        enrolled  outside  difference  variance ratio
      earlier_yield     317.5    277.0      +2.428           1.102  means differ
      tree_age          18.25    18.25       0.000           1.000  alike
      acreage           3.500    3.500       0.000           1.000  alike

    Balance after matching
      mean of        enrolled  outside  difference  variance ratio
      earlier_yield     317.5    277.0      +2.428           1.102  means differ
      tree_age          18.25    18.25       0.000           1.000  alike
      acreage           3.500    3.500       0.000           1.000  alike
      The standard: means within 0.1 standard deviations, variances within a factor of 2.
      The pairs don't meet it.

    Difference in later_harvest
      No estimate: the groups remain too different.
      A larger --trim or --reuse, or a smaller --max-distance, may bring them closer.

    """

  expect_pairs_and_report(farms, "", pairs, stdout, exit_code: 1)
}

test "exactly ten times the median passes, and zeros and incomplete farms don't lower it"
    with scenarios {
  farms = """
    farm,district,enrolled,earlier_yield,tree_age,acreage,later_harvest
    E1,Tafo,yes,250,0,0.4,310
    E2,Tafo,yes,300,0,0.43,335
    E3,Tafo,yes,200,0,0.57,251
    E4,Tafo,yes,280,6,5.7,365
    E5,Tafo,yes,220,4,5.71,270
    C1,Tafo,no,252,0,0.4,262
    C2,Tafo,no,297,0,0.43,301
    C3,Tafo,no,201,0,0.57,204
    C4,Tafo,no,279,5,2.6,290
    C5,Tafo,no,223,4,0.5,215
    C6,Tafo,no,,4,0.1,240
    C7,,no,240,4,0.1,236

    """

  pairs = """
    farm,district,comparison,distance,unmatched_reason,nearest_anywhere,nearest_district,nearest_distance
    E1,Tafo,C1,0.0548,,C1,Tafo,0.0548
    E2,Tafo,C2,0.0822,,C2,Tafo,0.0822
    E3,Tafo,C3,0.0274,,C3,Tafo,0.0274
    E4,Tafo,,,the nearest in its district is too far (2.553),C4,Tafo,2.5531
    E5,Tafo,,,acreage is over ten times the median,,,

    """

  stdout = """
    Farms
      5 enrolled, 7 outside the program
      Measured on: earlier_yield, tree_age, acreage
      Set aside for a blank district: 1 outside farm
      Set aside for a blank earlier_yield: 1 outside farm

    Matching (reuse limit 1, distance at most 2)
      district  enrolled  matched  usable outside  used
      Tafo             5        3               5     3
      Matched 3 of 5 enrolled farms.
      Pairs are 0.055 apart on average, and 0.082 at most.
      With no districts or reuse limit, the average would be 0.055.

    Unmatched enrolled farms: 2
      E4  Tafo  the nearest in its district is too far (2.553)
      E5  Tafo  acreage is over ten times the median

    Balance before matching
      mean of        enrolled  outside  difference  variance ratio
      earlier_yield     257.5    250.4      +0.171           1.224  means differ
      tree_age          1.500    1.800      -0.109           1.452  means differ
      acreage           1.775    0.900      +0.444           7.551  both differ

    Balance after matching
      mean of        enrolled  outside  difference  variance ratio
      earlier_yield     250.0    250.0       0.000           1.084  alike
      tree_age              0        0       0.000           1.000  alike
      acreage          0.4667   0.4667       0.000           1.000  alike
      The standard: means within 0.1 standard deviations, variances within a factor of 2.
      The pairs meet it.

    Difference in later_harvest
      Over 3 pairs, enrolled farms averaged 298.67 and their comparisons 255.67.
      The pairs' remaining differences explain 0.00 of that gap.
      Estimated difference: +43.00 (standard error 5.89)
      95% confidence interval: +17.64 to +68.36

    An estimate is for the matched farms, and allows only for what was measured.

    """

  expect_pairs_and_report(farms, "", pairs, stdout)
}

test "a blank is named before a large value, and harvests aren't screened" with scenarios {
  farms = """
    farm,district,enrolled,earlier_yield,tree_age,acreage,later_harvest
    E1,Tafo,yes,250,12,3,310
    E2,Tafo,yes,300,20,5,9999
    E3,Tafo,yes,200,25,4,243
    E4,Tafo,yes,280,16,2,365
    E5,Tafo,yes,9999,,6,270
    E6,Suhum,yes,260,999,400,300
    E7,Tafo,yes,240,14,,280
    C1,Tafo,no,252,12,3,262
    C2,Tafo,no,297,20,5,301
    C3,Tafo,no,201,25,4,204
    C4,Tafo,no,278,16,2,290
    C5,Tafo,no,223,9,99,215
    C6,Tafo,no,9999999999,9999999999,9999999999,
    C7,Tafo,no,9999,30,1,111
    C8,Tafo,no,9999,30,,180
    C9,Tafo,no,150,28,6,160

    """

  pairs = """
    farm,district,comparison,distance,unmatched_reason,nearest_anywhere,nearest_district,nearest_distance,later_harvest,comparison_later_harvest,difference_later_harvest
    E1,Tafo,C1,0.0522,,C1,Tafo,0.0522,310,262,48
    E2,Tafo,C2,0.0783,,C2,Tafo,0.0783,9999,301,9698
    E3,Tafo,C3,0.0261,,C3,Tafo,0.0261,243,204,39
    E4,Tafo,C4,0.0522,,C4,Tafo,0.0522,365,290,75
    E6,Suhum,,,tree_age is over ten times the median,,,,,,
    E5,Tafo,,,tree_age is blank,,,,,,
    E7,Tafo,,,acreage is blank,,,,,,

    """

  stdout = """
    Farms
      7 enrolled, 9 outside the program
      Measured on: earlier_yield, tree_age, acreage
      Set aside for a blank acreage: 1 outside farm
      Set aside for earlier_yield over ten times the median: 2 outside farms
      Set aside for acreage over ten times the median: 1 outside farm

    Matching (reuse limit 1, distance at most 2)
      district  enrolled  matched  usable outside  used
      Suhum            1        0               0     0
      Tafo             6        4               5     4
      Matched 4 of 7 enrolled farms.
      Pairs are 0.052 apart on average, and 0.078 at most.
      With no districts or reuse limit, the average would be 0.052.

    Unmatched enrolled farms: 3
      E6  Suhum  tree_age is over ten times the median
      E5  Tafo   tree_age is blank
      E7  Tafo   acreage is blank

    Balance before matching
      mean of        enrolled  outside  difference  variance ratio
      earlier_yield     257.5    235.6      +0.418           0.527  means differ
      tree_age          18.25    20.20      -0.323           0.733  means differ
      acreage           3.500    4.000      -0.346           0.667  means differ

    Balance after matching
      mean of        enrolled  outside  difference  variance ratio
      earlier_yield     257.5    257.0      +0.012           1.091  alike
      tree_age          18.25    18.25       0.000           1.000  alike
      acreage           3.500    3.500       0.000           1.000  alike
      The standard: means within 0.1 standard deviations, variances within a factor of 2.
      The pairs meet it.

    Difference in later_harvest
      Over 4 pairs, enrolled farms averaged 2729 and their comparisons 264.
      The pairs' remaining differences explain +1 of that gap.
      Estimated difference: +2464 (standard error 2424)
      95% confidence interval: -5248 to +10177

    An estimate is for the matched farms, and allows only for what was measured.

    """

  expect_pairs_and_report(farms, "--harvests", pairs, stdout)
}

test "outside farms' blanks are counted in the order of their districts and ids" with scenarios {
  farms = """
    farm,district,enrolled,earlier_yield,tree_age,acreage,later_harvest
    E1,Tafo,yes,250,12,3,310
    E2,Tafo,yes,300,12,3,335
    E3,Tafo,yes,200,12,3,243
    C1,Tafo,no,252,14,3,262
    C2,Tafo,no,297,14,3,301
    C3,Tafo,no,201,14,3,204
    C4,Tafo,no,,20,4,270
    C5,Suhum,no,240,20,,236
    C6,Suhum,no,230,NA,5,228
    C7,Offinso,no,260,999,4,255
    C8,Tafo,no,280,9,,281
    C9,Tafo,no,170,30,7,175

    """

  stdout = """
    Farms
      3 enrolled, 9 outside the program
      Measured on: earlier_yield, tree_age, acreage
      Set aside for a blank acreage: 2 outside farms
      Set aside for a blank tree_age: 1 outside farm
      Set aside for a blank earlier_yield: 1 outside farm
      Set aside for tree_age over ten times the median: 1 outside farm

    Matching (reuse limit 1, distance at most 3)
      district  enrolled  matched  usable outside  used
      Tafo             3        3               4     3
      Matched 3 of 3 enrolled farms.
      Pairs are 2.001 apart on average, and 2.001 at most.
      With no districts or reuse limit, the average would be 2.001.

    Unmatched enrolled farms: 0

    Balance before matching
      mean of        enrolled  outside  difference  variance ratio
      earlier_yield     250.0    230.0      +0.377           0.797  means differ
      tree_age          12.00    18.00      -1.061           0.000  both differ
      acreage           3.000    4.000      -0.707           0.000  both differ

    Balance after matching
      mean of        enrolled  outside  difference  variance ratio
      earlier_yield     250.0    250.0       0.000           1.084  alike
      tree_age          12.00    14.00   -Infinity           1.000  means differ
      acreage           3.000    3.000       0.000           1.000  alike
      The standard: means within 0.1 standard deviations, variances within a factor of 2.
      The pairs don't meet it.

    Difference in later_harvest
      No estimate: the groups remain too different.
      A larger --trim or --reuse, or a smaller --max-distance, may bring them closer.

    """

  with_farms(farms, () => {
    expect run_command("farms.csv --max-distance 3") == CommandResult { exit_code: 1, stdout }
  })
}

test "moving the decimal point doesn't change who is set aside" (seed: Int, count: u8)
    with scenarios {
  var rng = random.new(seed)
  var rows = any_rows(edit rng, count / 4, 99)
  add_codes(edit rng, edit rows)
  with_farms(in_other_units(rows, 0, 0), () => {
    expected = run_with_pairs().pairs
    write_file("farms.csv", in_other_units(rows, 0, [-1, -2, -3, -7, -90, 80][rng.below(6)]))
    expect run_with_pairs().pairs == expected
  })
}
