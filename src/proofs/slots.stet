// Why sorting the keys and cutting them into runs gives their buckets.

part of slots

// Each key's bucket is there, and has all of its keys.
spec fn are_buckets(buckets: [[u64]], keys: [u64], to_bucket: u64, count: Size) -> Bool {
  (every key in keys { is_in_one_of(buckets, key, to_bucket, count) }) and every bucket in buckets {
    bucket.size > 0 and every key in keys {
      if hash(key, to_bucket, count) == hash(bucket[0], to_bucket, count) { bucket.has(key) }
    }
  }
}

spec fn is_in_one_of(buckets: [[u64]], key: u64, to_bucket: u64, count: Size) -> Bool {
  any bucket in buckets {
    bucket.size > 0 and hash(key, to_bucket, count) == hash(bucket[0], to_bucket, count)
  }
}

proof fn chunks_are_buckets(keys: [u64], to_bucket: u64, count: Size) {
  require keys.sorted((a, b) => hash(a, to_bucket, count) < hash(b, to_bucket, count))
  decreases keys.size
  claim are_buckets(keys.chunks_by(key => hash(key, to_bucket, count)), keys, to_bucket, count)
  claim every bucket in keys.chunks_by(key => hash(key, to_bucket, count)) { keys.has(bucket[0]) }

  if keys.size > 0 {
    chunks = keys.chunks_by(key => hash(key, to_bucket, count))
    end = chunks[0].size
    rest = keys[end..].chunks_by(key => hash(key, to_bucket, count))
    prove chunks == [keys[..end]] + rest
    prove every i in 0..keys.size {
      (hash(keys[i], to_bucket, count) == hash(keys[0], to_bucket, count)) == (i < end)
    }

    chunks_are_buckets(keys[end..], to_bucket, count)
  }
}

proof fn order_is_no_matter(
  buckets: [[u64]],
  reordered: [[u64]],
  keys: [u64],
  reordered_keys: [u64],
  to_bucket: u64,
  count: Size,
) {
  require are_buckets(buckets, keys, to_bucket, count)
  require is_permutation(reordered, buckets) and is_permutation(keys, reordered_keys)
  claim are_buckets(reordered, reordered_keys, to_bucket, count)
}

// The keys of these buckets have slots of their own, which are marked as taken.
spec fn are_placed(
  done: [[u64]],
  keys: [u64],
  to_bucket: u64,
  to_slot: [u64],
  is_taken: [Bool],
) -> Bool {
  (count, size) = (to_slot.size, is_taken.size)
  0 < count <= 1 << 48 and 0 < size <= 1 << 48 and every a in keys {
    if is_in_one_of(done, a, to_bucket, count) {
      slot = hash(a, to_slot[hash(a, to_bucket, count)], size)
      is_taken[slot] and every b in keys {
        if a != b and is_in_one_of(done, b, to_bucket, count) {
          slot != hash(b, to_slot[hash(b, to_bucket, count)], size)
        }
      }
    }
  }
}

proof fn one_more_is_placed(
  buckets: [[u64]],
  at: Int,
  keys: [u64],
  to_bucket: u64,
  to_slot: [u64],
  multiplier: u64,
  before: [Bool],
  after: [Bool],
) {
  require 0 <= at < buckets.size and are_placed(buckets[..at], keys, to_bucket, to_slot, before)
  require are_buckets(buckets, keys, to_bucket, to_slot.size)
  require takes_free_slots(buckets[at], multiplier, before, after)
  require every slot in 0..before.size {
    if before[slot] { after[slot] }
  }

  spec count = to_slot.size
  spec newest = hash(buckets[at][0], to_bucket, count)
  claim are_placed(
    buckets[..at + 1],
    keys,
    to_bucket,
    to_slot.with_item_at(newest, multiplier),
    after,
  )
}
