const all_limits = "slope_up=5 slope_down=8.33 curb_up=20 curb_down=50 width=800 cobbles=flat"

fn limits_in(text: Str) -> Limits? {
  :route(request) = parse(try open("t ROUTE a b {text}")) else return none
  request.limits
}

test "each limit reaches its own field, in any order" (limits: Limits, first: u8) {
  var words: List<Text> = [
    "slope_up={limits.up.slope}",
    "slope_down={limits.down.slope}",
    "curb_up={limits.up.curb}",
    "curb_down={limits.down.curb}",
    "width={limits.width}",
    "cobbles={limits.cobbles.word}",
  ]
  words.swap(0, first % 6)
  expect limits_in(words.join(" ")) == limits
}

test "a limit that's missing or malformed is never filled in or rounded" {
  expect limits_in(all_limits) is not none
  for (good, bad, part) in [
    ("slope_up=5", "", "slope_up"),
    ("slope_up=5", "slope_up=4.999", "slope_up"),
    ("slope_up=5", "slope_up=5%", "slope_up"),
    ("slope_down=8.33", "slope_down=-8", "slope_down"),
    ("curb_up=20", "kerb_up=20", "curb_up"),
    ("curb_down=50", "curb_down=", "curb_down"),
    ("width=800", "width=800.5", "width"),
    ("width=800", "width=18446744073709551617", "width"),
    ("cobbles=flat", "cobbles=yes", "cobbles"),
  ] {
    expect limits_in(all_limits.replace(good, bad)) fails e and e.part == part
  }
}

test "a limit that's unknown or given twice is never ignored" {
  extra = each("cross_slope=2", "slope_up=1", "x")
  expect limits_in("{all_limits} {extra}") fails BadRequest { part: "arguments" }
}
