import random

fn expect_own_slots(keys: [u64]) -> Slots {
  slots = Slots(keys)
  taken = Set.of(keys.map(key => slots.of(key)))
  expect taken.size == keys.size and taken.all(slot => 0 <= slot < slots.size)
  expect 0 <= slots.of(12_345) < slots.size
  slots
}

test "any keys get slots of their own" (keys: Set<u64>) { _ = expect_own_slots(keys.keys()) }

test "keys in a row, in any of the bits, need few spare slots" {
  shift = each(0, 7, 31, 53)
  expect expect_own_slots(List.filled_by(2000, i => u64(i) << shift)).size < 3000
}

// What undoes an odd multiplier. Each of Newton's steps doubles the number of bits that are right.
fn inverse_of(multiplier: u64) -> u64 {
  var inverse = multiplier
  for _ in 0..5 { inverse *%= 2 -% multiplier *% inverse }
  inverse
}

// Keys that an odd multiplier gives nearly the same hash.
fn bunched_keys(multiplier: u64, count: Int, edit rng: random.Rng) -> List<u64> {
  inverse = inverse_of(multiplier)
  List.filled_by(count, _ => (rng.next() >> 24) *% inverse)
}

test "keys that the first multiplier puts in one bucket still get slots" {
  var seed: u64 = 0
  first = next_multiplier(edit seed)
  inverse = inverse_of(first)
  keys = List.filled_by(200, i => u64(i) *% inverse)
  expect keys.all(key => hash(key, first, keys.size) == hash(0, first, keys.size))
  _ = expect_own_slots(keys)
}

// Someone who can choose a covering's cells can choose these keys.
test "keys that are chosen to spoil one try after another still need few slots" {
  var rng = random.new(1), seed: u64 = 0, keys = List<u64>()
  for _ in 0..10 {
    keys.append(bunched_keys(next_multiplier(edit seed), 1500, edit rng))

    // That bucket is too large to fit, so it uses up all of its multipliers.
    for _ in 0..1000 { _ = next_multiplier(edit seed) }
  }

  expect expect_own_slots(keys).size < 20_000
}
