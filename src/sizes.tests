test "a trunk on a boundary is in the larger class" {
  expect class_of(0.1) == :sapling and class_of(9.9) == :sapling
  expect class_of(10) == :small_pole and class_of(14.9) == :small_pole
  expect class_of(15) == :large_pole and class_of(19.9) == :large_pole
  expect class_of(20) == :small_sawlog and class_of(29.9) == :small_sawlog
  expect class_of(30) == :large_sawlog and class_of(500) == :large_sawlog
}
