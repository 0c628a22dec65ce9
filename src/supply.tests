const supply = Supply { min_voltage: -50.0, max_voltage: 100.0, slew_rate: 60.0 }

// The answer to a request, in a tick that allows a change of 30 V.
fn after(last: F64, request: F64, is_off: Bool) -> (F64, Limit?) {
  output = supply.respond(1.0, request, last, 0.0, is_off, 0.5)
  (output.voltage, output.limit)
}

test "a supply gives what it can, and says what held it back" {
  expect after(0.0, 30.0, false) == (30.0, none)
  expect after(0.0, 31.0, false) == (30.0, some(:slew_rate))
  expect after(0.0, -1e300, false) == (-30.0, some(:slew_rate))
  expect after(90.0, 100.0, false) == (100.0, none)
  expect after(70.0, 101.0, false) == (100.0, some(:max_voltage))
  expect after(90.0, F64.infinity(), false) == (100.0, some(:max_voltage))
  expect after(-40.0, -F64.infinity(), false) == (-50.0, some(:min_voltage))
  expect after(20.0, F64.nan(), false) == (0.0, some(:not_a_number))
  expect after(90.0, F64.nan(), false) == (60.0, some(:not_a_number))
  expect after(90.0, 90.0, true) == (60.0, some(:overheating))
  expect after(-10.0, 5.0, true) == (0.0, some(:overheating))
}

test "a supply with no slew limit crosses its whole range in one tick" {
  quick = Supply { ..supply, slew_rate: F64.infinity() }
  expect quick.respond(1.0, F64.infinity(), -50.0, 0.0, false, 1e-6).voltage == 100.0
}

test "at its current limit, a supply takes a request of that sign as 0 V" {
  limited = Supply { ..supply, min_voltage: -100.0, current_limit: 500.0 }
  sign = each(1.0, -1.0)
  (last, request, current, is_off, voltage, limit) = each<(F64, F64, F64, Bool, F64, Limit?)>(
    (20.0, 20.0, 499.9, false, 20.0, none),
    (20.0, 20.0, 500.0, false, 0.0, :current_limit),
    (0.0, 5e-324, 501.0, false, 0.0, :current_limit),
    (90.0, F64.infinity(), 501.0, false, 60.0, :current_limit),
    (-90.0, 1.0, 501.0, false, -60.0, :current_limit),
    (20.0, 0.0, 501.0, false, 0.0, none),
    (90.0, 0.0, 501.0, false, 60.0, :slew_rate),
    (20.0, -10.0, 501.0, false, -10.0, none),
    (90.0, -10.0, 501.0, false, 60.0, :slew_rate),
    (90.0, F64.nan(), 501.0, false, 60.0, :not_a_number),
    (90.0, 90.0, 501.0, true, 60.0, :overheating),
  )

  output = limited.respond(1.0, sign * request, sign * last, sign * current, is_off, 0.5)
  expect (output.voltage, output.limit) == (sign * voltage, limit)
}

test "a sag cuts the request, and is named only if that changes the voltage" {
  (share, last, request, voltage, limit) = each<(F64, F64, F64, F64, Limit?)>(
    (0.5, 40.0, 50.0, 50.0, none),
    (0.5, 40.0, 51.0, 50.0, :sag),
    (0.5, -20.0, -26.0, -25.0, :sag),
    (0.5, 40.0, F64.infinity(), 50.0, :sag),
    (0.0, 20.0, -1.0, 0.0, :sag),
    (0.0, 20.0, 0.0, 0.0, none),
    (1.0, 90.0, 101.0, 100.0, :max_voltage),

    // The slew rate holds on the way down too, and it's named if it alone decides the voltage.
    (0.0, 100.0, 100.0, 70.0, :sag),
    (0.0, 100.0, 70.0, 70.0, none),
    (0.0, 100.0, 60.0, 70.0, :slew_rate),
    (0.5, 20.0, 90.0, 50.0, :slew_rate),
    (0.0, -50.0, 90.0, -20.0, :slew_rate),
  )

  output = supply.respond(share, request, last, 0.0, false, 0.5)
  expect output == Output { request, voltage, limit }
}

test "a sag doesn't hide a trip, a blocked request or a request of NaN" {
  limited = Supply { ..supply, current_limit: 500.0 }
  (share, (last, voltage)) = (each(0.0, 0.1), each((20.0, 0.0), (90.0, 60.0)))
  (request, current, is_off, limit) = each<(F64, F64, Bool, Limit?)>(
    (90.0, 0.0, true, :overheating),
    (90.0, 500.0, false, :current_limit),
    (F64.nan(), 0.0, false, :not_a_number),
  )

  output = limited.respond(share, request, last, current, is_off, 0.5)
  expect (output.voltage, output.limit) == (voltage, limit)
}

test "a dead supply shows 0 V, and not -0 V" {
  output = supply.respond(each(0.0, -0.0), each(9.0, -9.0), 0.0, 0.0, false, 0.5)
  expect output.voltage.bits() == 0
}
