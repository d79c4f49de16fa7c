// Maps keys to shards. Stored data depends on this, so it must never change.
import sha256
import ./layout { ShardCount }

// The first eight bytes of the key's SHA-256, as a big-endian number, modulo the number of shards.
pub fn shard_of(key: [u8], shards: ShardCount) -> Size {
  claim 0 <= result < shards
  claim result == big_endian(sha256.sha256(key)[..8]) % shards

  hash = sha256.sha256(key).be64(0) else panic("a digest has 32 bytes")
  Size(hash % u64(shards))
}
