fn strides_for(usual: Speed, wishes: [Int]) -> List<Int> {
  var pace = Pace(usual)
  wishes.map(wish => Int(pace.stride(wish)))
}

test "a decoy may hurry and dawdle" {
  expect strides_for(500, [500, 900, 100, 500]) == [500, 900, 94, 500]
}

test "a decoy that always wants the wrong speed is held to the usual one" {
  wish = each(0, 100_000)
  expect 487_500 <= strides_for(500, List.filled(1_000, wish)).sum() <= 512_500
}
