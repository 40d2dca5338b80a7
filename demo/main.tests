fn rms(audio: [i16]) -> F64 { (audio.sum(x => F64(x).powi(2)) / F64(audio.size)).sqrt() }

test "the riff starts clean, and each preset is as loud" {
  riff = plucked_riff()
  tones = matched_tones(riff)
  audio = perform(riff, tones)
  expect audio.size == 4 * riff.size and audio[..riff.size] == riff
  for pass in audio.chunks(riff.size) { expect (rms(pass) / rms(riff)).is_near(1.0, 0.06) }
}

test "a WAV is a 44-byte header and then the samples" {
  file = wav([1, -2])
  expect file.starts_with("RIFF") and file.le32(4) == 40 and file[44..] == [1, 0, 254, 255]
}
