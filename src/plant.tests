import ./closeness { is_within }
import ./machine { Machine }
import ./plain_model { Inputs, PlainModel }
import ./points { Point }
import ./small_machine { small_design }

// Drives the small machine for 10 ms, with the ring's current and a push both changing steadily.
fn driven(plant: Plant, inputs: Inputs, steps: Size) -> Motion {
  var motion = plant.start(0.01 / F64(steps))
  motion.apply(plant, coil => inputs.voltages[coil])
  for step in 1..=steps {
    time = 0.01 * F64(step) / F64(steps)
    motion.step(plant, Upset { force: inputs.push_rate * time, extra_current: inputs.ramp * time })
  }

  motion
}

test "the ring and the currents move as they do in the plain model" {
  inputs = each(
    Inputs { voltages: [0.0, 0.0, 20.0, -20.0] },
    Inputs { voltages: [80.0, 0.0, -30.0, 0.0], push_rate: -2e5, ramp: -3e6 },
  )

  var model = PlainModel(small_design())
  for _ in 0..200 { model.step(inputs, 0.01 / 200.0) }
  plant = Machine(small_design()).plant
  motion = driven(plant, inputs, 200)
  expect 0.05 < model.height.abs() < 0.3
  expect is_within(motion.now.height, model.height, 2e-4)
  for coil in 0..4 {
    expect is_within(motion.coil_current(plant, coil), model.currents[coil], 2e-4)
  }
}

test "halving the step quarters the error" {
  plant = Machine(small_design()).plant
  heights = [25, 50, 100].map(steps => {
    driven(plant, Inputs { voltages: [0.0, 0.0, 20.0, -20.0] }, steps).now.height
  })

  expect is_within((heights[0] - heights[1]) / (heights[1] - heights[2]), 4.0, 0.05)
}

test "a ring that the wall can't slow is lost at once, however long or short the step" {
  var design = small_design(-1e-6)
  for coil in 0..2 { design.coils[coil].start_current = 3e4 }
  plant = Machine(design).plant
  var motion = plant.start(each(1e-9, 1e-4, 10.0))
  motion.step(plant, Upset {})
  expect motion.now.height == plant.travel.floor.height
}

// The height after each of 1,000 steps, with no voltages.
fn drift(design: Design) -> List<F64> {
  plant = Machine(design).plant
  var motion = plant.start(1e-3), heights = List<F64>()
  for _ in 0..1000 {
    motion.step(plant, Upset {})
    heights.push(motion.now.height)
  }

  heights
}

test "among perfect conductors, the ring stays at its first balance" {
  var design = small_design(0.01)
  for edit segment in design.wall { segment.resistivity = 0.0 }
  for edit coil in design.coils { coil.resistance = 0.0 }
  heights = drift(design)
  expect 0.01 < heights[0] < 0.3 and heights.all(height => height.is_near(heights[0], 1e-10))
}

test "coils that repel the ring bring it back toward the middle" {
  var design = small_design(0.01)
  for coil in 0..2 { design.coils[coil].start_current = -3e3 }
  heights = drift(design)
  expect 0.0 < heights[999] < heights[0] < 0.01
}

test "a jump induces currents in proportion to its change in the ring's, however large" {
  // The ring stays in the middle, so four times the change induces four times as much.
  design = small_design()
  var model = PlainModel(design)
  model.jolt(0.0, 1e5)
  plant = Machine(design).plant
  var motion = plant.start(1e-4)
  motion.jump(plant, Upset { extra_current: 4e5 })
  for i, coil in design.coils {
    induced = motion.coil_current(plant, i) - coil.start_current
    expect is_within(induced, 4.0 * (model.currents[i] - coil.start_current), 1e-6)
  }
}

test "a ring that's pushed from one stable balance to another stays at the second" {
  // Two coils beside a round ring's path each draw it level with themselves.
  var design = small_design(1e-6)
  (design.ring.half_height, design.ring.current) = (0.22, 1e3)
  design.coils = design.coils[..2]
  design.coils[0].center = Point { r: 1.3, z: 0.3 }
  design.coils[1].center = Point { r: 1.3, z: -0.3 }
  for edit segment in design.wall { segment.thickness = 0.0 }
  plant = Machine(design).plant
  var motion = plant.start(1e-4)
  heights = [0.0, -300.0, 0.0].map(force => {
    motion.jump(plant, Upset { force })
    motion.step(plant, Upset { force })
    motion.now.height
  })

  expect heights[0] > 0.1 and plant.travel.floor.height < heights[1] < heights[2]
  expect is_within(heights[2], -heights[0], 1e-6)
}
