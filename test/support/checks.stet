// What the scripts check and time things with.

pub data Broken { rule: Text }

pub fn check(holds: Bool, rule: Str) {
  if not holds { fail Broken { rule } }
}

// A busy machine gets three tries to keep to a time limit. `attempt` returns none if it was too
// slow.
pub fn in_three_tries<T: Owned, E>(rule: Str, attempt: fn() -> T? fails E) -> T {
  for _ in 0..3 {
    if attempt() is some(answer) { return answer }
  }

  fail Broken { rule }
}

// Does some work within a time limit, and returns its answer and how long it took.
pub fn timed<T: Owned, E>(name: Str, limit: Duration, work: fn() -> T fails E) -> (T, Duration) {
  in_three_tries("{name} takes under {limit.ms()} ms", () => {
    start = Clock.monotonic()
    answer = work()
    took = Clock.monotonic() - start
    Console.print("{name}: {took.ms()} ms")
    if took < limit { some((answer, took)) } else { none }
  })
}
