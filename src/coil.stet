// A coil, and how its voltage, its temperature and its trip go from one tick to the next.

import ./decay { mean_remaining }
import ./magnetics { Winding }
import ./points { Point }
import ./rows { are_finite }
import ./supply { Output, Supply, is_ramping_down }

// A coil with a rectangular cross-section.
pub data Coil {
  center: Point,
  // In meters.
  width: F64,
  height: F64,
  // Negative if it's wound the other way.
  turns: F64,
  // In ohms, with its leads. It's 0 for a superconductor.
  resistance: F64,
  // In amperes. The supply starts at the voltage that holds this steady. It's the pull of these
  // currents that makes a ring unstable.
  start_current: F64,
  // In a string, only the lead's is used.
  supply: Supply,
  thermal: Thermal,
}

// How a coil heats and cools. Temperatures are all in kelvins, or all in degrees Celsius.
pub data Thermal {
  // In joules per kelvin.
  heat_capacity: F64,
  // The watts that are taken away for each kelvin above the coolant. It may be 0.
  cooling: F64,
  // The coil starts at this temperature too.
  coolant_temperature: F64,
  // It may be INFINITY.
  trip_temperature: F64,
}

// A coil at one moment of a run.
pub data CoilState {
  // What its supply did during the tick that has just ended. All of a string's coils show the same
  // output, whose voltage is the whole string's, and the same current.
  output: Output,
  current: F64,
  temperature: F64,
  // The highest temperature of that tick, at its start or after any of its steps. This is what
  // trips the coil.
  peak_temperature: F64,
  // Whether it has overheated itself. That turns off the supply of any string that it's in.
  is_tripped: Bool,
}

pub fn Coil.is_valid(self) -> Bool {
  @center.is_valid()
    and are_finite([@height, @turns, @resistance, @start_current])
    and 0.0 < @width < 2.0 * @center.r
    and @height > 0.0
    and @turns != 0.0
    and @resistance >= 0.0
}

pub fn Thermal.is_valid(self) -> Bool {
  are_finite([@heat_capacity, @cooling, @coolant_temperature])
    and @heat_capacity > 0.0
    and @cooling >= 0.0
    and @trip_temperature > @coolant_temperature
}

pub fn Coil.winding(self) -> Winding { Winding.block(@center, @width, @height, @turns) }

pub fn Coil.start(self, voltage: F64) -> CoilState {
  CoilState {
    output: Output { request: voltage, voltage, limit: none },
    current: @start_current,
    temperature: @thermal.coolant_temperature,
    peak_temperature: @thermal.coolant_temperature,
    is_tripped: false,
  }
}

// What holds of its supply from one tick to the next, whatever was requested. It's off once a coil
// that it drives has tripped.
pub spec fn Coil.obeys_supply(
  self,
  before: CoilState,
  after: CoilState,
  is_off: Bool,
  seconds: F64,
) -> Bool {
  (last, voltage) = (before.output.voltage, after.output.voltage)
  most = @supply.slew_rate * seconds
  @supply.min_voltage <= voltage <= @supply.max_voltage
    and last - most <= voltage <= last + most
    and @supply.accounts_for(after.output, last, before.current, is_off, seconds)
    and (not @supply.pushes_past_limit(voltage, before.current)
      or is_ramping_down(voltage, last, most))
    and if is_off { voltage == 0.0 or is_ramping_down(voltage, last, most) }
}

// What holds of its own trip from one tick to the next.
pub spec fn Coil.obeys_trip(self, before: CoilState, after: CoilState) -> Bool {
  after.is_tripped == (before.is_tripped or after.peak_temperature >= @thermal.trip_temperature)
    and (after.is_tripped or not (after.temperature >= @thermal.trip_temperature))
}

// A coil's current and temperature at the end of a step, and its highest temperature so far in the
// tick.
pub type Load { pub current: F64, temperature: F64, peak_temperature: F64 }
  claim @temperature.is_nan() or @temperature <= @peak_temperature

// The load that the next tick starts with.
pub fn CoilState.load(self) -> Load {
  Load { current: @current, temperature: @temperature, peak_temperature: @temperature }
}

// The kelvins that each watt of net heating at the start of a step adds by its end. That's exact
// for a steady power, however quickly the coil cools.
pub fn Thermal.kelvins_per_watt(self, step_seconds: F64) -> F64 {
  uncooled = step_seconds / @heat_capacity
  uncooled * mean_remaining(@cooling * uncooled)
}

// The load after a step in which the current goes to `current` along a straight line.
pub fn Coil.carry(self, load: Load, current: F64, kelvins_per_watt: F64) -> Load {
  mean_square = (load.current * load.current + load.current * current + current * current) / 3.0
  cooling_watts = @thermal.cooling * (load.temperature - @thermal.coolant_temperature)
  rise = (mean_square * @resistance - cooling_watts) * kelvins_per_watt
  temperature = load.temperature + rise
  Load { current, temperature, peak_temperature: max(load.peak_temperature, temperature) }
}

// The coil's state after a tick that ends with this load.
pub fn Coil.after(self, before: CoilState, output: Output, load: Load) -> CoilState {
  // **Trips.** Overheating trips a coil, nothing else does, and nothing resets it.
  claim result.is_tripped
    == (before.is_tripped or result.peak_temperature >= @thermal.trip_temperature)
  claim identical(result.output, output)

  Load { current, temperature, peak_temperature } = load
  is_tripped = before.is_tripped or peak_temperature >= @thermal.trip_temperature
  CoilState { output, current, temperature, peak_temperature, is_tripped }
}
