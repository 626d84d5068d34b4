import codec

test "the bytes are those that Python's wave module writes" {
  expect codec.hex(wav_of([1, -2, 16_384], 32_000))
    == "524946462a00000057415645666d74201000000001000100"
      + "007d000000fa00000200100064617461060000000100feff0040"
}

test "a stereo header is the one that Python's wave module writes" {
  expect codec.hex(wav_header(9_600_000, 32_000, channels: 2))
    == "5249464624f0490257415645666d74201000000001000200"
      + "007d000000f40100040010006461746100f04902"
}
