import codec

test "the bytes are those that Python's wave module writes" {
  expect codec.hex(wav_of([1, -2, 16_384], 32_000))
    == "524946462a00000057415645666d74201000000001000100"
      + "007d000000fa00000200100064617461060000000100feff0040"
}
