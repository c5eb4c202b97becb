fn bias_text(amount: Int, over: Int) -> Text { bias_percent(amount, over)?.text() else "none" }

test "a bias is rounded to two places, with halves away from zero" {
  expect [20_001, 19_999].map(amount => bias_text(amount, 20_000)) == ["0.01", "-0.01"]
  expect [20_002, 20_000].map(amount => bias_text(amount, 20_001)) == ["0.00", "0.00"]
  expect bias_text(1_000_000, 1) == "99999900.00" and bias_text(0, 1) == "-100.00"
  expect bias_text(50, 0) == "none" and bias_text(0, 0) == "none"
}

test "the median is the middle reading, or the mean of the middle two" {
  expect twice_the_median([0.0007]) == 14
  expect twice_the_median([9, 0, 0.0001]) == 2
  expect twice_the_median([0.0002, 100, 0, 0.0001]) == 3
}

test "a lean takes ten more than twice the readings on the other side" {
  for (many, few, leans) in [
    (0, 0, false),
    (9, 0, false),
    (10, 0, true),
    (15, 3, false),
    (16, 3, true),
  ] {
    expect (lean(many, few), lean(few, many))
      == if leans { (:high, :low) } else { (:neither, :neither) }
  }
}
