test "rooms run from the bottom left to the top right" {
  expect place(0) == "translate(83 476)" and address(0) == "floor 1, window 1"
  expect place(8) == "translate(235 414)" and address(8) == "floor 2, window 3"
  expect place(41) == "translate(463 104)" and address(41) == "floor 7, window 6"
}

test "only the rooms that have a light are lit" {
  panes = lit_by([Light { room: 8, hue: 200 }])
  expect panes.size == 42 and panes[8] == :lit(200) and panes.count(pane => pane == :dark) == 41
}

test "each further degree of a miss adds haze" {
  expect haze(0) == 0.0
  for miss in 0..180 { expect haze(miss) < haze(miss + 1) }
}
