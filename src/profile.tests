test "a profile gives its functions' values and slopes, from one end to the other" {
  profile = Profile.new(0.3, -1.0, 2.0, _ => 0.75, (z, dz) => [(z + dz).sin(), (z + dz).powi(2)])
  for step in 0..=1000 {
    z = -1.0 + 3.0 * F64(step) / 1000.0
    found = profile.at(z)
    expect found.values[0].is_near(z.sin(), 1e-9) and found.slopes[0].is_near(z.cos(), 1e-7)
    expect found.values[1].is_near(z * z, 1e-9) and found.slopes[1].is_near(2.0 * z, 1e-7)
  }
}
