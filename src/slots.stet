// A perfect hash, which gives each of a fixed set of keys a slot of its own.
//
// One multiplier sorts the keys into small buckets, and each bucket has a multiplier of its own
// that was found to send its keys to free slots.

part proofs/slots

pub type Slots { pub readonly size: Size, to_bucket: u64, to_slot: List<u64> }
  claim @size > 0 and @to_slot.size > 0

pub spec fn Slots.separates(self, keys: [u64]) -> Bool {
  every a in keys {
    every b in keys { a == b or @of(a) != @of(b) }
  }
}

// The keys all have to differ.
pub fn Slots.new(keys: [u64]) -> Slots {
  claim result.separates(keys)
  claim result.size <= 2 * keys.size + 1

  var size = keys.size + keys.size / 8 + 1, seed: u64 = 0
  loop {
    if try_slots(keys, size, edit seed) is some(slots) { return slots }
    size = min(size + size / 8 + 1, 2 * keys.size + 1)

    // If the multipliers were known beforehand, keys could be chosen to spoil try after try.
    for key in keys { seed = scrambled(seed ^ key) }
  }
}

// A key that wasn't in the set gets some slot too.
pub inline fn Slots.of(self, key: u64) -> Int {
  claim 0 <= result < @size
  claim never panics

  hash(key, @to_slot[hash(key, @to_bucket, @to_slot.size)], @size)
}

// A number below `size`. Without the addition, no multiplier could move the key 0.
inline fn hash(key: u64, multiplier: u64, size: Size) -> Int {
  claim result >= 0 and (size == 0 or result < size)
  claim never panics

  Int((key *% multiplier +% multiplier.rotate_left(32)).mul_high(u64(size)))
}

// Returns none if some bucket fits nowhere, which takes keys that the first multiplier bunches up.
fn try_slots(keys: [u64], size: Size, edit seed: u64) -> Slots? {
  proved require size > 0
  claim if result is some(slots) { slots.separates(keys) and slots.size == size }

  to_bucket = next_multiplier(edit seed)
  bucket_count = keys.size / 2 + 1
  var by_bucket = copy keys
  by_bucket.sort_by_int(key => hash(key, to_bucket, bucket_count))

  // The largest buckets go first, while there's most room.
  var buckets = by_bucket.chunks_by(key => hash(key, to_bucket, bucket_count))
  spec chunks = buckets
  buckets.sort_by_int(bucket => -bucket.size)
  prove are_buckets(buckets, keys, to_bucket, bucket_count) by {
    prove chunks == by_bucket.chunks_by(key => hash(key, to_bucket, bucket_count))
    chunks_are_buckets(by_bucket, to_bucket, bucket_count)
    order_is_no_matter(chunks, buckets, by_bucket, keys, to_bucket, bucket_count)
  }

  var to_slot = List.filled(bucket_count, to_bucket), is_taken = List.filled(size, false)
  for at, bucket in buckets {
    invariant to_slot.size == bucket_count and is_taken.size == size
    invariant are_placed(buckets[..at], keys, to_bucket, to_slot, is_taken)

    spec before = is_taken
    multiplier = try place(bucket, edit is_taken, edit seed)
    proof one_more_is_placed(buckets, at, keys, to_bucket, to_slot, multiplier, before, is_taken)
    to_slot[hash(bucket[0], to_bucket, bucket_count)] = multiplier
  }

  prove are_placed(buckets, keys, to_bucket, to_slot, is_taken)
  prove every key in keys { is_in_one_of(buckets, key, to_bucket, bucket_count) }
  Slots { size, to_bucket, to_slot }
}

// Finds a multiplier that sends the keys to free slots, and takes those.
fn place(keys: [u64], edit is_taken: [Bool], edit seed: u64) -> u64? {
  proved require is_taken.size > 0
  claim every slot in 0..is_taken.size {
    if (old is_taken)[slot] { is_taken[slot] }
  }

  claim if result is some(multiplier) { takes_free_slots(keys, multiplier, old is_taken, is_taken) }

  for _ in 0..1000 {
    multiplier = next_multiplier(edit seed)
    var placed = 0
    while placed < keys.size {
      // These slots were all free, so giving them back takes none from an earlier bucket.
      invariant 0 <= placed <= keys.size
        and takes_free_slots(keys[..placed], multiplier, old is_taken, is_taken)

      slot = hash(keys[placed], multiplier, is_taken.size)
      if is_taken[slot] { break }
      is_taken[slot] = true
      placed += 1
    }

    if placed == keys.size { return multiplier }
    for key in keys[..placed] { is_taken[hash(key, multiplier, is_taken.size)] = false }
  }

  none
}

spec fn takes_free_slots(keys: [u64], multiplier: u64, before: [Bool], after: [Bool]) -> Bool {
  before.size == after.size and 0 < after.size <= 1 << 48 and every a in keys {
    slot = hash(a, multiplier, after.size)
    not before[slot]
      and after[slot]
      and every b in keys { a == b or slot != hash(b, multiplier, after.size) }
  }
}

// An odd number that looks random, by the steps of SplitMix64.
fn next_multiplier(edit seed: u64) -> u64 {
  seed +%= 0x9e37_79b9_7f4a_7c15
  scrambled(seed) | 1
}

fn scrambled(bits: u64) -> u64 {
  var n = (bits ^ (bits >> 30)) *% 0xbf58_476d_1ce4_e5b9
  n = (n ^ (n >> 27)) *% 0x94d0_49bb_1331_11eb
  n ^ (n >> 31)
}
