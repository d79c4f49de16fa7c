test "keys map to the shards that Python's hashlib gives" {
  expect shard_of("user:42", 1_024) == 354
  expect shard_of("user:42", 1_000) == 770
  expect shard_of([0, 255, 10], 16_383) == 2122
  expect shard_of("user:42", 1) == 0
}
