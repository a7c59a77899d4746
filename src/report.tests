import system { FakeStdout }

test "a number is padded as pad_start would" (any: Short, digits: u8) {
  power = u64(10).pow(Int(digits) % 8)
  number = each(any, 0, power - 1, power, 10 * power - 1)
  expect eight_columns(number).le_bytes()[..] == "{number}".pad_start(8).bytes
}

test "every four digits come out right, in both halves" {
  for half in 0..10_000 {
    number = u64(half) * 10_001
    expect eight_columns(number).le_bytes()[..] == "{number}".pad_start(8).bytes
  }
}

test "many rows are printed in order" with Stdout, Console = FakeStdout.new() {
  var report = Report.new(), expected = "distance      positions\n"
  for distance in 0..3000 {
    count = if distance < 2500 { u64(distance).pow(2) } else { u64(distance).pow(5) }
    report.add_layers([count])
    expected.add("{"{distance}".pad_start(8)} {"{count}".pad_start(14)}\n")
  }

  report.flush()
  expect Stdout.out == expected.bytes
}
