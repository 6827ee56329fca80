// What the tests of time and memory share. Their graphs are large, so they have to be built.
import unix

pub data Broken { rule: Text }

pub fn check(holds: Bool, rule: Str) {
  if not holds { fail Broken { rule } }
}

// How long some work took, and how long the work that it's compared with did.
pub data Times { taken: Duration, unit: Duration }

// Checks that work takes at most this many units. A busy machine can slow any one run, so it gets
// five.
pub fn check_time<E>(what: Str, most: Int, measure: fn() -> Times fails E) {
  for _ in 0..5 {
    Times { taken, unit } = measure()
    Console.print("{what}: {taken.ms()} ms, of {most} times {unit.ms()} ms")
    if taken <= unit * most { return }
  }

  fail Broken { rule: "the time of {what}" }
}

// The most bytes that this process has had so far. So each test of memory needs one of its own.
pub fn peak_memory() -> Int {
  :ok(_, _, bytes) = Process.resource_usage() else panic("a process can read its own usage")
  bytes
}

pub fn check_memory(what: Str, most: Int) {
  peak = peak_memory()
  Console.print("{what}: {peak / 1_000_000} MB, of {most / 1_000_000} MB")
  check(peak <= most, "the memory of {what}")
}
