part of buckets

proof fn next_bucket(keys: [Int], bucket: Int) {
  claim count_below(keys, bucket + 1) == count_below(keys, bucket) + keys.count_of(bucket)
}

pub proof fn buckets_are_in_order(keys: [Int], first: Int, second: Int) {
  claim if first <= second { count_below(keys, first) <= count_below(keys, second) }
}

pub proof fn place_is_in_bucket(keys: [Int], item: Int) {
  require 0 <= item < keys.size
  claim count_below(keys, keys[item]) <= place_of(keys, item) < count_below(keys, keys[item] + 1)
}

proof fn places_differ(keys: [Int], first: Int, second: Int) {
  require 0 <= first < second < keys.size
  claim place_of(keys, first) != place_of(keys, second)

  place_is_in_bucket(keys, first)
  place_is_in_bucket(keys, second)
  buckets_are_in_order(keys, keys[first] + 1, keys[second])
}

// The item that's the `nth` of its bucket.
pub spec fn item_in(keys: [Int], bucket: Int, nth: Int) -> Int {
  claim if 0 <= nth < keys.count_of(bucket) {
    0 <= result < keys.size and keys[result] == bucket and keys[..result].count_of(bucket) == nth
  }

  if keys.size == 0 { return 0 }
  earlier = keys[..keys.size - 1]
  if nth < earlier.count_of(bucket) { item_in(earlier, bucket, nth) } else { earlier.size }
}

// Returns the item that's at this place in a bucket.
pub spec fn Buckets.item_at(self, keys: [Int], bucket: Int, at: Int) -> Int {
  item_in(keys, bucket, at - count_below(keys, bucket))
}

pub proof fn bucket_has_only_its_own(
  sorted: Buckets,
  keys: [Int],
  names: [u32],
  bucket: Int,
  at: Int,
) {
  require sorted.sorts(keys, names), 0 <= bucket < sorted.starts.size - 1
  require sorted.starts[bucket] <= at < sorted.starts[bucket + 1]

  spec item = sorted.item_at(keys, bucket, at)
  claim 0 <= item < keys.size
    and keys[item] == bucket
    and at < sorted.order.size
    and sorted.order[at] == names[item]

  next_bucket(keys, bucket)
}

// What `sort` returns has each item, and nothing else.
pub proof fn lists_each_item(sorted: Buckets, keys: [Int]) {
  require keys.size <= 1 << 32,
    sorted.sorts(keys, range_list(0, keys.size).map(item => u32.wrap(item)))
  claim sorted.order.size == keys.size
  claim every item in sorted.order { item < keys.size }
  claim every item in 0..keys.size {
    any at in 0..keys.size { sorted.order[at] == item }
  }

  spec names = range_list(0, keys.size).map(item => u32.wrap(item))
  if keys.size > 0 {
    spec last = sorted.starts.size - 1
    prove every at in 0..keys.size { sorted.order[at] < keys.size } by {
      bucket_has_only_its_own(sorted, keys, names, bucket_at(keys, at, last), at)
    }
  }
}

spec fn bucket_at(keys: [Int], at: Int, below: Int) -> Int {
  decreases max(below, 0)
  claim if below >= 0 and count_below(keys, 0) <= at < count_below(keys, below) {
    0 <= result < below and count_below(keys, result) <= at < count_below(keys, result + 1)
  }

  if below <= 0 or count_below(keys, below - 1) <= at {
    below - 1
  } else {
    bucket_at(keys, at, below - 1)
  }
}
