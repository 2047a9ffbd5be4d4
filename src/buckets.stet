// A counting sort.

// `order` lists the items, a bucket at a time. Bucket `b` is
// `order[starts[b]..starts[b + 1]]`, and its items stay in the order that they were in.
pub data Buckets { order: List<u32>, starts: List<u32> }

// The items are the numbers below `item_count`.
pub inline fn sort(item_count: Size, bucket_count: Size, bucket_of: fn(Int) -> Int) -> Buckets {
  sort_as(item_count, bucket_count, bucket_of, item => u32(item))
}

// Lists each item as the number that `name_of` gives it.
pub inline fn sort_as(
  item_count: Size,
  bucket_count: Size,
  bucket_of: fn(Int) -> Int,
  name_of: fn(Int) -> u32,
) -> Buckets {
  // Each bucket's start is kept one place late, and has moved up to its end when it's full.
  var starts = List.filled(bucket_count + 2, u32(0))
  for item in 0..item_count { starts[bucket_of(item) + 2] += 1 }

  var total: u32 = 0
  for edit start in starts {
    total += start
    start = total
  }

  var order = List.filled(item_count, u32(0))
  for item in 0..item_count {
    edit next = starts[bucket_of(item) + 1]
    order[next] = name_of(item)
    next += 1
  }

  starts.pop()
  Buckets { order, starts }
}

expect sort(5, 4, item => [2, 0, 2, 3, 0][item])
  == Buckets { order: [1, 4, 0, 2, 3], starts: [0, 2, 2, 4, 5] }
