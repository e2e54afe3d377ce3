fn stereo(samples: [F32], latency: Frames = 0) -> Render {
  Render { audio: Audio { rate: 8000, channels: 2, samples }, latency }
}

fn position(reference: Render, trial: Render, tolerance: F64 = 0.0) -> (Int, Int)? {
  found = try first_mismatch(reference, trial, Standard { frames: 3, tail_start: 2, tolerance })
  (found.frame, found.channel)
}

const sound: List<F32> = [1.0, 2.0, 3.0, 4.0, 5.0, 6.0]
const one_frame_late: List<F32> = [0.0, 0.0, 1.0, 2.0, 3.0, 4.0, 5.0, 6.0]

test "a declared delay is made up for, on either side" {
  expect position(stereo(sound), stereo(one_frame_late, latency: 1)) is none
  expect position(stereo(one_frame_late, latency: 1), stereo(sound)) is none
}

test "a delay that's undeclared, or declared and absent, is a mismatch" {
  expect position(stereo(sound), stereo(one_frame_late)) == (0, 0)
  expect position(stereo(sound), stereo(sound, latency: 1)) == (0, 0)
  expect position(stereo(sound), stereo(sound, latency: 0xFFFF_FFFF)) == (0, 0)
}

test "a difference of exactly the tolerance passes" {
  louder = stereo([1.0, 2.0, 3.0, 4.25, 5.5, 6.0])
  expect position(stereo(sound), louder, tolerance: 0.125) == (1, 1)
  expect position(stereo(sound), louder, tolerance: 0.25) == (2, 0)
  expect position(stereo(sound), louder, tolerance: 0.5) is none
}

test "NaN and infinity match nothing, not even themselves" {
  broken = stereo([1.0, each(F32.nan(), F32.infinity())])
  expect position(broken, broken, tolerance: 0.5) == (0, 1)
}

test "a short render ends in silence, and a long one's excess is ignored" {
  expect position(stereo(sound), stereo(sound[..4])) == (2, 0)
  expect position(stereo([1.0, 2.0, 0.0, 0.0, 0.0, 0.0]), stereo(sound[..2])) is none
  expect position(stereo(sound), stereo(sound + [7.0, 8.0])) is none
}
