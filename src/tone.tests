import ./listen { loudest, strength }

test "a note is in tune" {
  (struck, hertz) = each((36, 65.41), (60, 261.63), (69, 440.0), (88, 1318.51))
  samples = pan(struck)
  expect strength(samples, hertz) > strength(samples, hertz * each(0.997, 1.003))
}

test "a note starts from silence, and dies away" {
  samples = pan(each(12, 60, 119))
  expect samples[0] == 0.0 and loudest(samples) > 0.8
  expect loudest(samples.last_items(2000)) < 0.01
}

test "the top note's overtones don't fold back down" {
  expect strength(pan(119), 44100.0 - 3.0 * 7902.13) < 0.0001
}

test "each note of the scale, in some octave, is strongest at its own pitch" {
  (struck, hertz) = each(
    (23, 30.868),
    (34, 58.270),
    (44, 103.83),
    (54, 185.00),
    (65, 349.23),
    (75, 622.25),
    (85, 1108.7),
    (98, 2349.3),
    (115, 6271.9),
  )
  samples = pan(struck).first_items(22_050)
  own = strength(samples, hertz)
  for ratio in [0.5, 0.99, 1.01, 1.5, 2.0, 3.0] { expect own > strength(samples, hertz * ratio) }
}
