test "a band reaches as many sigmas as it's asked to" (sigmas: PositiveAmount) {
  band = Band { value: 0.0, sigma: 0.5 }
  expect band.low(sigmas) == -sigmas / 2.0 and band.high(sigmas) == sigmas / 2.0
}

test "a band is centered on its value, and reaches four sigmas by default" {
  band = Band { value: 10.0, sigma: 0.5 }
  expect (band.low(), band.high()) == (8.0, 12.0)
  expect (band.low(6.0), band.high(6.0)) == (7.0, 13.0)
}
