import ./runs { run_of }

fn marks(text: Str, limits: Limits = usual_limits) -> Text {
  run_of(text).map(assay => assay.mark(limits).name).join(" ")
}

test "a blank passes up to its limit" {
  expect marks("blank=0 blank=0.01 blank=0.0101") == "passed passed failed"
  expect marks("blank=0.05", Limits { ..usual_limits, blank: 0.05 }) == "passed"
}

test "a reference passes within three deviations" {
  expect marks("ref=1.8499 ref=1.85 ref=2.15 ref=2.1501") == "failed passed passed failed"
}

test "duplicates pass within a tenth of their mean, and otherwise both fail" {
  expect marks("a=0.95 b=7 a'=1.05") == "unchecked unchecked passed"
  expect marks("a'=0.95 b=7 a=1.0501") == "failed unchecked failed"
  expect marks("a=1 a'=1.2", Limits { ..usual_limits, duplicate_percent: 20 }) == "unchecked passed"
}

test "nearly barren duplicates may differ by the blank limit" {
  expect marks("a=0 a'=0.01") == "unchecked passed"
  expect marks("a=0 a'=0.0101") == "failed failed"
}

test "a duplicate whose sample wasn't read vouches for nothing" {
  expect marks("a'=1 b=1") == "unchecked unchecked"
}

test "readings are matched to bags by number, and keep their testing order" {
  run = unmask([:blank, :sample("a"), :duplicate("a")], [(3, 1.5), (1, 0), (2, 1.4)])
  expect run == [
    Assay { bag: 3, content: :duplicate("a"), copper: 1.5, twin: 1.4 },
    Assay { bag: 1, content: :blank, copper: 0 },
    Assay { bag: 2, content: :sample("a"), copper: 1.4, twin: 1.5 },
  ]
}
