# Prints a made-up survey, in which farms with higher earlier yields are likelier to enroll, and the
# lessons add 40 kg an acre.
# Run it as: awk -v farms=600 -v districts=4 -f make_farms.awk
#
# It has its own random numbers, so that every awk prints the same file.
function uniform() {
  state = state * 48271 % 2147483647
  return state / 2147483647
}

function normal(    sum, i) {
  for (i = 0; i < 3; i++) sum += uniform()
  return (sum - 1.5) * 2
}

BEGIN {
  state = 2027
  split("Suhum Tafo Offinso Juaboso", names)
  print "farm,district,enrolled,earlier_yield_2023,earlier_yield_2024,tree_age,acreage,later_harvest_2026"
  for (farm = 1; farm <= farms; farm++) {
    district = 1 + int(uniform() * districts)
    vigor = normal()
    age = int(20 - 2 * vigor + 4 * normal())
    acres = 4 * exp(0.15 * vigor + 0.35 * normal())
    first = 240 + 50 * vigor + 18 * normal()
    second = 245 + 50 * vigor + 18 * normal()
    enrolled = uniform() < 1 / (1 + exp(2.3 - 0.007 * (first + second - 485)))
    harvest = 250 + 50 * vigor + 5 * (district % 4) + 40 * enrolled + 20 * normal()
    if (uniform() < 0.02) age = ""
    printf "F%03d,%s,%s,%d,%d,%s,%.1f,%d\n", farm, (district <= 4 ? names[district] : "D" district),
      (enrolled ? "yes" : "no"), first, second, age, acres, harvest
  }
}
