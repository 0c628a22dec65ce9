// A coil's power supply, which gives as much of each request as it can.

// What a power supply can do.
pub data Supply {
  // In volts. The range has to include 0.
  min_voltage: F64,
  max_voltage: F64,
  // In volts per second. It may be INFINITY.
  slew_rate: F64,
  // In amperes, either way, if it has one. In a tick that starts with the current at or beyond
  // this, a request with that current's sign is taken as 0 V. The current itself is never clipped.
  current_limit: F64? = none,
}

pub fn Supply.is_valid(self) -> Bool {
  @min_voltage.is_finite()
    and @max_voltage.is_finite()
    and @can_give(0.0)
    and @slew_rate > 0.0
    and (@current_limit is none or @current_limit is some(amperes) and amperes > 0.0)
}

pub fn Supply.can_give(self, voltage: F64) -> Bool { @min_voltage <= voltage <= @max_voltage }

pub fn Supply.is_at_limit(self, current: F64) -> Bool {
  @current_limit is some(amperes) and current.abs() >= amperes
}

// What can keep a coil from getting the voltage that was requested.
pub type Limit =
  | min_voltage
  | max_voltage
  | slew_rate
  | not_a_number   // The request was NaN, which is taken as 0 V.
  | overheating    // The coil has tripped, or another in its string has.
  | current_limit  // The request would have pushed the current further, so it's taken as 0 V.
  | sag            // The supply would have given another voltage at its full strength.

// What a supply does for one tick. `limit` is what decided the voltage, if the request didn't.
pub data Output { request: F64, voltage: F64, limit: Limit? }

// Whether an output meets its request, or else names a limit that really decided its voltage.
// `last` and `current` are those that the tick starts from. A supply is off once any coil that it
// drives has tripped.
pub spec fn Supply.accounts_for(
  self,
  output: Output,
  last: F64,
  current: F64,
  is_off: Bool,
  seconds: F64,
) -> Bool {
  (request, voltage, most) = (output.request, output.voltage, @slew_rate * seconds)
  is_blocked = not is_off and @pushes_past_limit(request, current)
  limit = output.limit else return not is_off and not is_blocked and voltage == request
  is_off == (limit == :overheating) and is_blocked == (limit == :current_limit) and match limit {
    :min_voltage => request < voltage == @min_voltage
    :max_voltage => request > voltage == @max_voltage
    :slew_rate => request > voltage == last + most or request < voltage == last - most
    :not_a_number => request.is_nan() and heads_for_zero(voltage, last, most)
    :overheating | :current_limit => heads_for_zero(voltage, last, most)
    :sag => not request.is_nan() and voltage != request  // `follows_share` says the rest.
  }
}

// Whether an output is that of a supply with this share of its range, and names the sag exactly
// when the whole range would have given another voltage.
pub spec fn Supply.follows_share(
  self,
  share: F64,
  output: Output,
  last: F64,
  current: F64,
  is_off: Bool,
  seconds: F64,
) -> Bool {
  (request, voltage, most) = (output.request, output.voltage, @slew_rate * seconds)
  (low, high) = (share * @min_voltage, share * @max_voltage)
  wanted = @taken_as(request, current, is_off)
  usual = wanted.clamp(@min_voltage, @max_voltage).clamp(last - most, last + most)
  voltage == wanted.clamp(low, high).clamp(last - most, last + most)
    and (output.limit == :sag) == (voltage != usual)
    // Whatever is requested, it's only beyond its share on its way down.
    and (low <= voltage <= high or is_ramping_down(voltage, last, most))
}

spec fn Supply.taken_as(self, request: F64, current: F64, is_off: Bool) -> F64 {
  if is_off or request.is_nan() or @pushes_past_limit(request, current) { 0.0 } else { request }
}

// Whether a voltage has the sign of a current that's at or beyond the limit.
pub spec fn Supply.pushes_past_limit(self, voltage: F64, current: F64) -> Bool {
  amperes = @current_limit else return false
  (voltage > 0.0 and current >= amperes) or (voltage < 0.0 and current <= -amperes)
}

// Whether a voltage is nearer to 0 than the last by all that the slew rate allows.
pub spec fn is_ramping_down(voltage: F64, last: F64, most: F64) -> Bool {
  voltage == last - most > 0.0 or voltage == last + most < 0.0
}

spec fn heads_for_zero(voltage: F64, last: F64, most: F64) -> Bool {
  voltage
    == if last - most > 0.0 { last - most } else if last + most < 0.0 { last + most } else { 0.0 }
}

// Works out the next tick's voltage from the last one, and the current that it left. The supply has
// this share of its range, which is 1 if it isn't sagging. It's the request that's cut, so the
// voltage still changes no faster than the slew rate.
pub fn Supply.respond(
  self,
  share: F64,
  request: F64,
  last: F64,
  current: F64,
  is_off: Bool,
  seconds: F64,
) -> Output {
  require @is_valid(), @can_give(last), seconds > 0.0, 0.0 <= share <= 1.0

  spec most = @slew_rate * seconds
  spec is_in_reach = last - most <= request <= last + most

  // **Supply limits.** They hold for any request, even NaN or an infinity.
  claim @min_voltage <= result.voltage <= @max_voltage
  claim last - most <= result.voltage <= last + most

  // **Sags.** It gets as near to the request as its share and those limits allow.
  claim @follows_share(share, result, last, current, is_off, seconds)

  // A request is met unless a limit is reported, and none is reported without cause.
  claim identical(result.request, request)
  claim @accounts_for(result, last, current, is_off, seconds)
  claim if share == 1.0 {
    (result.limit is none)
      == (not is_off
        and @min_voltage <= request <= @max_voltage
        and is_in_reach
        and not @pushes_past_limit(request, current))
  }

  // **Trips.** A supply that's off goes to 0 V as fast as it may, whatever is requested.
  claim if is_off { heads_for_zero(result.voltage, last, most) }

  // **Current limit.** Only a supply that's on its way to 0 V pushes a current further past it.
  claim if @pushes_past_limit(result.voltage, current) {
    is_ramping_down(result.voltage, last, most)
  }

  prove if share == 1.0 {
    share * @min_voltage == @min_voltage and share * @max_voltage == @max_voltage
  }

  usual = @at_full_strength(request, last, current, is_off, seconds)
  if share == 1.0 { return usual }

  prove @min_voltage <= share * @min_voltage <= 0.0 <= share * @max_voltage <= @max_voltage

  // Adding 0 keeps a dead supply from showing -0 V.
  cut = request.clamp(share * @min_voltage, share * @max_voltage) + 0.0
  voltage = @at_full_strength(cut, last, current, is_off, seconds).voltage
  if voltage == usual.voltage { usual } else { Output { request, voltage, limit: :sag } }
}

// What it would do with its whole range.
fn Supply.at_full_strength(
  self,
  request: F64,
  last: F64,
  current: F64,
  is_off: Bool,
  seconds: F64,
) -> Output {
  change = @slew_rate * seconds
  (low, high) = (last - change, last + change)
  if @reason_for_zero(request, current, is_off) is some(limit) {
    return Output { request, voltage: F64(0.0).clamp(low, high), limit }
  }

  if request > high and high < @max_voltage {
    Output { request, voltage: high, limit: :slew_rate }
  } else if request < low and low > @min_voltage {
    Output { request, voltage: low, limit: :slew_rate }
  } else if request > @max_voltage {
    Output { request, voltage: @max_voltage, limit: :max_voltage }
  } else if request < @min_voltage {
    Output { request, voltage: @min_voltage, limit: :min_voltage }
  } else {
    Output { request, voltage: request, limit: none }
  }
}

// Why a request is taken as 0 V, if it is.
fn Supply.reason_for_zero(self, request: F64, current: F64, is_off: Bool) -> Limit? {
  if is_off { return :overheating }
  if request.is_nan() { return :not_a_number }
  is_same_sign = if current > 0.0 { request > 0.0 } else { request < 0.0 }
  if @is_at_limit(current) and is_same_sign { :current_limit } else { none }
}
