# Prints the national survey that the program is tuned on. Its farms come in no order, in 60
# districts of which the largest holds a fifth. About a fifth are enrolled, and a greater `pull`
# makes those more surely the ones with higher yields.
# Run it as: awk -v farms=800000 -v pull=1.2 -f make_national.awk
# It has three earlier yields, unless you add -v yields=N.
#
# It has its own random numbers, so that every awk prints the same file.
function uniform() {
  state = state * 48271 % 2147483647
  return state / 2147483647
}

function normal() {
  return (uniform() + uniform() + uniform() + uniform() - 2) * sqrt(3)
}

function or_blank(cell, odds) {
  return uniform() * odds < 1 ? "" : cell
}

BEGIN {
  state = 2027
  split("Asante Brong Juaboso Offinso Sefwi Suhum Tafo Twifo Wassa Wiawso", towns)
  split("Central East Municipal North South West", parts)
  for (rank = 1; rank <= 60; rank++) {
    names[rank] = towns[1 + rank * 7 % 10] " " parts[1 + int((rank - 1) / 10)]
    richness[rank] = 0.25 * normal()
    up_to[rank] = up_to[rank - 1] + 1 / rank ^ 0.97
  }

  if (!yields) yields = 3
  printf "farm,district,enrolled,"
  for (year = 2025 - yields; year < 2025; year++) printf "earlier_yield_%d,", year
  print "tree_age,acreage,later_harvest_2025,later_harvest_2026"
  for (farm = 1; farm <= farms; farm++) ids[farm] = farm
  for (farm = 1; farm <= farms; farm++) {
    other = farm + int(uniform() * (farms - farm + 1))
    id = ids[other]
    ids[other] = ids[farm]

    place = uniform() * up_to[60]
    for (rank = 1; up_to[rank] < place; rank++) {}
    vigor = normal() + richness[rank]
    enrolled = uniform() < 1 / (1 + exp(1.25 + 0.45 * pull - pull * vigor))
    printf "F%07d,%s,%s", id, names[rank], enrolled ? "yes" : "no"
    for (year = 0; year < yields; year++) {
      printf ",%s", or_blank(int(450 * exp(0.3 * vigor + 0.12 * normal())), 200)
    }

    printf ",%s", or_blank(int(22 - 1.5 * vigor + 4.5 * normal()), 200)
    printf ",%s", or_blank(sprintf("%.1f", 4 * exp(0.1 * vigor + 0.45 * normal())), 200)
    for (year = 0; year < 2; year++) {
      printf ",%s", or_blank(int(460 * exp(0.3 * vigor + 0.12 * normal())) + 40 * enrolled, 30)
    }

    print ""
  }
}
