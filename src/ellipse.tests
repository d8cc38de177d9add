test "the series for a squared sine is as near as it says, up to the largest radius" {
  for step in 1..=100 {
    angle = max_angle * F64(step) / 100.0
    expect (small_sine_squared(angle) / angle.sin().powi(2) - 1.0).abs() < 1e-11
  }
}
