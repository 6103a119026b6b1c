import math { pi }

test volume {
  0, 400        => 0
  20, 400       => 126
  30, 500       => 353
  45, 1000      => 1590
  100, 100      => 785
  2_000, 20_000 => 62_831_853
}

test "a volume is that of a cylinder, to the nearest liter" (
  middle_cm: DiameterCm,
  length_cm: LengthCm,
) {
  radius_dm = F64(middle_cm) / 20.0
  exact = pi * radius_dm * radius_dm * F64(length_cm) / 10.0
  expect (F64(volume(middle_cm, length_cm)) - exact).abs() <= 0.500001
}

test value {
  1000, 9_850 => 9_850
  353, 10_200 => 3_601
  1, 499      => 0
  1, 500      => 1
}
