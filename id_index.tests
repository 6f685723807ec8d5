test "ids that are any power of two apart are spread over the buckets" {
  row_count = each(256, 4096)
  stride = 1 << each(0..=50)
  var index = IdIndex.new(row_count), in_bucket = List.filled(row_count, 0)
  for row in 0..row_count {
    index.add(row, row * stride)
    in_bucket[index.bucket(row * stride)] += 1
  }

  expect in_bucket.all(count => count <= if stride == 1 { 1 } else { 16 })
}
