import ./master { Master }

test "an address can't be listed twice" {
  expect Master.new([Listing { address: 4 }, Listing { address: 4 }]) fails :duplicate_address(4)
}

test "reads that can't be kept to are refused" {
  each_second = Read { point: 1, period: 1s }
  expect Master.new([
    Listing { address: 4, reads: [each_second, each_second] },
  ]) fails :duplicate_point(4, 1)
  expect Master.new([Listing { address: 4, reads: [each_second] }], Options {
    cycle_time: each(1s + 1us, 2s),
  }) fails :period_too_short(4, 1)
}
