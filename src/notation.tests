import ./helpers { number_of }

fn labels_of(counts: [Int], power: Int) -> List<Text> {
  labels(counts.map(count => Number.of(count, power)), 9)
}

expect labels([number_of("9999999.9990"), number_of("1e7")], 12) == ["9,999,999.999", "10,000,000"]
expect labels([number_of("-1234.5678")], 12) == ["-1,234.5678"]
expect labels_of([0], 5) == ["0"]
expect labels_of([2500], 1) == ["25,000"]
expect labels_of([-2500], -4) == ["-0.25"]
expect labels_of([-2500], 20) == ["-2.5e23"]
expect labels_of([2], -9) == ["2e-9"]

test "one label of ten digits gives them all exponents, apart from zero" {
  expect labels_of([-9, 0, 5], 8) == ["-900,000,000", "0", "500,000,000"]
  expect labels_of([-10, 0, 5], 8) == ["-1e9", "0", "5e8"]
  expect labels_of([0, 5, 10], -8) == ["0", "0.00000005", "0.0000001"]
  expect labels_of([0, 5, 10], -9) == ["0", "5e-9", "1e-8"]
}
