import random
import ./samples { ids_of }

fn expect_sorted_as_text(texts: [Text]) {
  ids = ids_of(texts)
  if Set.of(texts).size < texts.size {
    expect rows_of(ids) fails Repeated {}
  } else {
    expect rows_of(ids).map(row => texts[row]) == texts.sorted()
  }
}

test "any ids are sorted as text" (texts: List<Text>) { expect_sorted_as_text(texts) }

test "ids that share long beginnings, or differ only in length, are told apart" (
  seed: Int,
  count: u8,
) {
  var rng = random.new(seed), distinct = Set<Text>()
  pieces = ["0", "1", "\u{0}", "é", "GH-ASH-", "x".repeat(70)]
  shared = pieces[rng.below(6)].repeat(rng.below(3))
  for _ in 0..count {
    distinct.add(shared + List.filled_by(rng.below(7), _ => pieces[rng.below(6)]).join(""))
  }

  texts = distinct.keys()
  expect_sorted_as_text(texts)
  if rng.choice(texts) is some(again) { expect_sorted_as_text(texts + [again]) }
}

test "a list that's split among the cores is sorted, and a repeat in it is found" {
  set_time_limit(120s)
  count = most_for_one_core + 1
  texts = List.filled_by(count, row => "{row % 2}-farm-{row * 7919 % count}")
  ids = ids_of(texts)
  expect rows_of(ids).map(row => texts[row]) == texts.sorted()
  expect rows_of(ids_of(texts + [texts[5]])) fails Repeated {}
}
