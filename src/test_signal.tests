// A quiet stretch, or channels that were alike, would let a faulty render pass.
test "the signal is a second long, and each channel has a sound of its own throughout" {
  signal = generate()
  expect (signal.rate, signal.channels, signal.frames()) == (48_000, 2, 48_000)
  expect signal == generate() and signal.samples.all(sample => sample.abs() <= 1.0)
  for stretch in signal.samples.chunks(2 * 64) {
    expect stretch.chunks(2).any(frame => frame[0].abs() > 0.1)
    expect stretch.chunks(2).any(frame => frame[1].abs() > 0.1)
    expect stretch.chunks(2).any(frame => (frame[0] - frame[1]).abs() > 0.1)
  }
}
