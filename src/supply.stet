// A coil's power supply, which gives as much of each request as it can.

// What a power supply can do.
pub data Supply {
  // In volts. The range has to include 0.
  min_voltage: F64,
  max_voltage: F64,
  // In volts per second. It may be INFINITY.
  slew_rate: F64,
}

pub fn Supply.is_valid(self) -> Bool {
  @min_voltage.is_finite() and @max_voltage.is_finite() and @can_give(0.0) and @slew_rate > 0.0
}

pub fn Supply.can_give(self, voltage: F64) -> Bool { @min_voltage <= voltage <= @max_voltage }

// What can keep a coil from getting the voltage that was requested.
pub type Limit =
  | min_voltage
  | max_voltage
  | slew_rate
  | not_a_number  // The request was NaN, which is taken as 0 V.
  | overheating   // The coil has tripped.

// What a supply does for one tick. `limit` is what decided the voltage, if the request didn't.
pub data Output { request: F64, voltage: F64, limit: Limit? }

// Whether an output meets its request, or else names a limit that really decided its voltage.
pub spec fn Supply.accounts_for(
  self,
  output: Output,
  last: F64,
  is_tripped: Bool,
  seconds: F64,
) -> Bool {
  (request, voltage, most) = (output.request, output.voltage, @slew_rate * seconds)
  limit = output.limit else return not is_tripped and voltage == request
  is_tripped == (limit == :overheating) and match limit {
    :min_voltage => request < voltage == @min_voltage
    :max_voltage => request > voltage == @max_voltage
    :slew_rate => request > voltage == last + most or request < voltage == last - most
    :not_a_number => request.is_nan() and heads_for_zero(voltage, last, most)
    :overheating => heads_for_zero(voltage, last, most)
  }
}

spec fn heads_for_zero(voltage: F64, last: F64, most: F64) -> Bool {
  voltage
    == if last - most > 0.0 { last - most } else if last + most < 0.0 { last + most } else { 0.0 }
}

// Works out the next tick's voltage from the last one.
pub fn Supply.respond(self, request: F64, last: F64, is_tripped: Bool, seconds: F64) -> Output {
  require @is_valid(), @can_give(last), seconds > 0.0

  spec most = @slew_rate * seconds
  spec is_in_reach = last - most <= request <= last + most

  // **Supply limits.** They hold for any request, even NaN or an infinity.
  claim @min_voltage <= result.voltage <= @max_voltage
  claim last - most <= result.voltage <= last + most

  // A request is met unless a limit is reported, and none is reported without cause.
  claim identical(result.request, request)
  claim @accounts_for(result, last, is_tripped, seconds)
  claim (result.limit is none)
    == (not is_tripped and @min_voltage <= request <= @max_voltage and is_in_reach)

  // **Trips.** A tripped coil's voltage goes to 0 as fast as it may, whatever is requested.
  claim if is_tripped { heads_for_zero(result.voltage, last, most) }

  change = @slew_rate * seconds
  (low, high) = (last - change, last + change)
  if is_tripped or request.is_nan() {
    limit = if is_tripped { Limit.overheating } else { :not_a_number }
    return Output { request, voltage: F64(0.0).clamp(low, high), limit }
  }

  if request > high and high < @max_voltage {
    Output { request, voltage: high, limit: :slew_rate }
  } else if request < low and low > @min_voltage {
    Output { request, voltage: low, limit: :slew_rate }
  } else if request > @max_voltage {
    Output { request, voltage: @max_voltage, limit: :max_voltage }
  } else if request < @min_voltage {
    Output { request, voltage: @min_voltage, limit: :min_voltage }
  } else {
    Output { request, voltage: request, limit: none }
  }
}
