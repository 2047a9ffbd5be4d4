// A counting sort.
part proofs/buckets

// `order` lists the items, a bucket at a time. Bucket `b` is
// `order[starts[b]..starts[b + 1]]`, and its items stay in the order that they were in.
pub data Buckets { order: List<u32>, starts: List<u32> }

pub spec fn count_below(keys: [Int], bucket: Int) -> Int { keys.count(key => key < bucket) }

// An item comes after those of earlier buckets, and after the earlier ones of its own.
pub spec fn place_of(keys: [Int], item: Int) -> Int {
  require 0 <= item < keys.size

  count_below(keys, keys[item]) + keys[..item].count_of(keys[item])
}

// `keys` has each item's bucket, and `names` what it's listed as.
pub spec fn Buckets.sorts(self, keys: [Int], names: [u32]) -> Bool {
  @order.size == keys.size
    and names.size == keys.size
    and (every key in keys { 0 <= key < @starts.size - 1 })
    and (every bucket, start in @starts { start == count_below(keys, bucket) })
    and every item in 0..keys.size {
      0 <= place_of(keys, item) < keys.size and @order[place_of(keys, item)] == names[item]
    }
}

// The items are the numbers below `item_count`.
pub inline fn sort(
  item_count: Size,
  bucket_count: Size,
  bucket_of: pure fn(Int) -> Size,
) -> Buckets {
  require item_count <= 1 << 32
  claim result.order.size == item_count and every item in result.order { item < item_count }
  claim every item in 0..item_count {
    any at in 0..item_count { result.order[at] == item }
  }

  sorted = sort_as(item_count, bucket_count, bucket_of, item => u32.wrap(item))
  proof lists_each_item(sorted, range_list(0, item_count).map(item => Int(bucket_of(item))))
  sorted
}

// Lists each item as the number that `name_of` gives it.
pub inline fn sort_as(
  item_count: Size,
  bucket_count: Size,
  bucket_of: pure fn(Int) -> Size,
  name_of: pure fn(Int) -> u32,
) -> Buckets {
  spec keys = range_list(0, item_count).map(item => Int(bucket_of(item)))
  spec names = range_list(0, item_count).map(item => name_of(item))
  claim result.starts.size == bucket_count + 1 and result.sorts(keys, names)

  // Each bucket's start is kept one place late, and has moved up to its end when it's full.
  var starts = List.filled(bucket_count + 2, u32(0))
  for item in 0..item_count {
    invariant starts[0] == 0 and starts[1] == 0
    invariant every bucket in 0..bucket_count {
      starts[bucket + 2] == keys[..item].count_of(bucket)
    }

    invariant every earlier in 0..item { keys[earlier] < bucket_count }

    starts[bucket_of(item) + 2] += 1
  }

  var total: u32 = 0
  for at, edit start in starts {
    invariant total == count_below(keys, at - 2)
    invariant every done in 0..at { starts[done] == count_below(keys, done - 1) }
    invariant every left in at..bucket_count + 2 { starts[left] == keys.count_of(left - 2) }

    proof next_bucket(keys, at - 2)
    total += start
    start = total
  }

  var order = List.filled(item_count, u32(0))
  for item in 0..item_count {
    invariant starts[0] == 0
    invariant every bucket in 0..bucket_count + 1 {
      starts[bucket + 1] == count_below(keys, bucket) + keys[..item].count_of(bucket)
    }

    invariant every earlier in 0..item {
      0 <= place_of(keys, earlier) < item_count and order[place_of(keys, earlier)] == names[earlier]
    }

    prove every earlier in 0..item { place_of(keys, earlier) != place_of(keys, item) } by {
      places_differ(keys, earlier, item)
    }

    prove starts[keys[item] + 1] == place_of(keys, item)
    edit next = starts[bucket_of(item) + 1]
    order[next] = name_of(item)
    next += 1
  }

  prove every bucket in 0..bucket_count + 1 { starts[bucket] == count_below(keys, bucket) } by {
    next_bucket(keys, bucket - 1)
  }

  starts.pop()
  Buckets { order, starts }
}

expect sort(5, 4, item => [2, 0, 2, 3, 0][item])
  == Buckets { order: [1, 4, 0, 2, 3], starts: [0, 2, 2, 4, 5] }
