// Surveys, and parts of their reports, that the tests of several subjects use.
import ../audit { Row }
import ../samples { header, header_without_harvests }

// Only the acreages differ. The first two pairs lean one way and the last two the other.
pub const small_survey = header + """
  a,East,yes,300,10,2,320
  b,East,yes,300,10,14,330
  c,West,yes,300,10,1,340
  d,West,yes,300,10,13,370
  e,North,yes,300,10,7,900
  f,East,yes,300,,7,900
  p,East,no,300,10,1,300
  q,East,no,300,10,13,300
  r,West,no,300,10,2,300
  s,West,no,300,10,14,300
  t,West,no,300,10,,300
  """

// The acreages' standard deviation is 6.023, and the harvests differ by 20, 30, 40 and 70.
pub const small_report = """
  Farms
    6 enrolled, 5 outside the program
    Measured on: earlier_yield, tree_age, acreage
    Constant or redundant: earlier_yield, tree_age
    Set aside for a blank acreage: 1 outside farm

  Matching (reuse limit 1, distance at most 2)
    district  enrolled  matched  usable outside  used
    East             3        2               2     2
    North            1        0               0     0
    West             2        2               2     2
    Matched 4 of 6 enrolled farms.
    Pairs are 0.166 apart on average, and 0.166 at most.
    With no districts or reuse limit, the average would be 0.000.

  Unmatched enrolled farms: 2
    e  North  its district has no usable outside farm
    f  East   tree_age is blank

  Balance before matching
    mean of        enrolled  outside  difference  variance ratio
    earlier_yield     300.0    300.0       0.000           1.000  alike
    tree_age          10.00    10.00       0.000           1.000  alike
    acreage           7.400    7.500      -0.015           0.751  alike

  Balance after matching
    mean of        enrolled  outside  difference  variance ratio
    earlier_yield     300.0    300.0       0.000           1.000  alike
    tree_age          10.00    10.00       0.000           1.000  alike
    acreage           7.500    7.500       0.000           1.000  alike
    The standard: means within 0.1 standard deviations, variances within a factor of 2.
    The pairs meet it.

  Difference in later_harvest
    Over 4 pairs, enrolled farms averaged 340.00 and their comparisons 300.00.
    The pairs' remaining differences explain 0.00 of that gap.
    Estimated difference: +40.00 (standard error 10.80)
    95% confidence interval: +5.63 to +74.37

  An estimate is for the matched farms, and allows only for what was measured.

  """

// Its pairs fail the usual standard until three of them are trimmed.
pub const lopsided_survey = header + """
  E01,Tafo,yes,240,31,1.4,289
  E02,Tafo,yes,275,19,5.4,315
  E03,Suhum,yes,405,20,5.5,464
  E04,Tafo,yes,255,25,5.5,303
  E05,Suhum,yes,320,20,4.1,375
  E06,Suhum,yes,265,24,4.3,298
  E07,Tafo,yes,355,,2.5,396
  E08,Tafo,yes,220,12,4.3,260
  E09,Tafo,yes,320,25,4.2,370
  E10,Tafo,yes,245,12,3.2,289
  E11,Tafo,yes,275,26,3.5,293
  E12,Suhum,yes,205,16,4.1,247
  E13,Tafo,yes,265,23,3.6,319
  E14,Suhum,yes,185,20,3.9,244
  E15,Suhum,yes,270,18,3.5,331
  E16,Tafo,yes,230,18,4.0,271
  E17,Suhum,yes,310,21,4.1,363
  E18,Tafo,yes,240,20,5.5,288
  F01,Tafo,no,150,8,4.8,168
  F02,Tafo,no,305,22,2.8,293
  F03,Suhum,no,320,16,1.9,340
  F04,Suhum,no,260,21,4.2,280
  F05,Tafo,no,255,29,5.9,268
  F06,Suhum,no,165,16,4.4,164
  F07,Tafo,no,180,20,4.6,208
  F08,Suhum,no,275,17,3.6,264
  F09,Tafo,no,240,22,3.6,230
  F10,Tafo,no,300,20,1.8,275
  F11,Tafo,no,345,23,3.9,338
  F12,Suhum,no,205,19,4.9,217
  F13,Tafo,no,215,20,3.6,232
  F14,Suhum,no,250,23,6.2,268
  F15,Tafo,no,280,21,4.9,267
  F16,Suhum,no,275,23,4.5,275
  F17,Tafo,no,250,29,2.2,245
  F18,Tafo,no,295,21,3.8,290
  F19,Suhum,no,215,24,3.2,231
  F20,Tafo,no,255,18,3.5,259
  F21,Tafo,no,220,16,4.7,223
  F22,Tafo,no,225,20,4.0,223
  F23,Tafo,no,250,22,3.9,255
  F24,Tafo,no,245,19,4.5,257
  F25,Suhum,no,195,12,2.5,202
  F26,Tafo,no,250,11,6.0,275

  """

pub fn trimming_heading(percent: Int, goal: Str = "0.08") -> Text {
  "\nTrimming (at most {percent}% of the pairs, goal for means {goal})\n"
}

// The same amounts, counted from `zero` in units of ten to the power `exponent`.
pub fn in_other_units(rows: [Row], zero: Int, exponent: Int) -> Text {
  lines = rows.map(row => {
    cells = row.amounts.map(amount => amount.map(count => "{zero + count}e{exponent}") else "")
    "{row.id},{row.district},{row.is_enrolled},{cells.join(",")}\n"
  })

  header_without_harvests + lines.join("")
}
