import system { FakeStdout }

test "a number is padded as pad_start would" (any: u64, digits: u8) {
  power = u64(10).pow(Int(digits) % 20)
  number = each(any, 0, power - 1, power, u64.max_value())
  width = each(distance_width, count_width)
  var out = [u8(0); 32]
  size = put_number(edit out, number, width, '!')
  expect out[..size] == "{"{number}".pad_start(width)}!"
}

test "many rows are printed in order" with Stdout, Console = FakeStdout.new() {
  var report = Report.new(), expected = "distance      positions\n"
  for distance in 0..3000 {
    count = u64(distance).pow(5)
    report.add_layer(count)
    expected.add("{"{distance}".pad_start(8)} {"{count}".pad_start(14)}\n")
  }

  report.flush()
  expect Stdout.out == expected.bytes
}
