import math { pi }

fn slide_evenly(start: F64, low: F64, high: F64, force_at: fn(F64) -> F64) -> F64 {
  slide(start, low, high, _ => (high - low) / 256.0, force_at)
}

test "the ring stops at the first stable balance in the direction of the force" {
  // The sine has stable balances at odd multiples of pi, and unstable ones between them.
  expect slide_evenly(0.01, -20.0, 20.0, z => z.sin()).is_near(pi, 1e-11)
  expect slide_evenly(-0.01, -20.0, 20.0, z => z.sin()).is_near(-pi, 1e-11)
  expect slide_evenly(6.2, -20.0, 20.0, z => z.sin()).is_near(pi, 1e-11)
}

test "a balance isn't skipped if the force is turned back for a two-hundredth of the travel" {
  start = F64(each(0..20)) / 100.0
  expect slide_evenly(start, 0.0, 1.0, z => (z - 0.6) * (z - 0.605)).is_near(0.6, 1e-9)
}

test "a ring that nothing holds back goes all the way" {
  expect slide_evenly(1e-12, -1.0, 2.0, z => z) == 2.0
  expect slide_evenly(-1e-12, -1.0, 2.0, z => z) == -1.0
  expect slide_evenly(-0.9999, -1.0, 2.0, _ => 1e-300) == 2.0
}

test "a ring with no force on it stays" { expect slide_evenly(0.3, -1.0, 2.0, _ => 0.0) == 0.3 }

test "a balance is found wherever it lies among the strides" {
  balance = each(0.0, 1.0, 0.5, 1e-9, 127.999)
  expect slide_evenly(-3.0, -128.0, 128.0, z => (balance - z).tanh()).is_near(balance, 1e-9)
}

test "a force that overflows has no balance" {
  expect slide_evenly(0.0, -1.0, 1.0, _ => F64.infinity()).is_nan()
  expect slide_evenly(0.0, -1.0, 1.0, z => if z < 0.5 { 1.0 } else { F64.nan() }).is_nan()
}

test "a narrow balance on a long travel is found, if the strides shorten toward it" {
  balance = slide(1e9, -1e9, 1e9, z => max(z.abs(), 1.0) / 32.0, z => -z * (z - 0.1))
  expect balance.is_near(0.1, 1e-9)
}

test "a stride that's too short to move the ring gives no balance" {
  expect slide(1e20, 0.0, 1e21, _ => 1.0, _ => 1.0).is_nan()
}

test "a balance that's just past an end isn't reached" {
  expect slide(0.0, -1.0, 0.1, _ => 0.25, z => 0.11 - z) == 0.1
  expect slide(0.0, -0.1, 1.0, _ => 0.25, z => -0.11 - z) == -0.1
}
