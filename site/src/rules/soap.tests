test "the advertised odds are the share of lucks that last until the ball" (design: Design) {
  var lasting = 0
  for luck in 0..luck_count {
    if design.lifetime(luck) >= 8 { lasting += 1 }
  }

  expect design.survival_percent() == lasting * 10
}

test "an elaborate shape needs a stronger soap" {
  look = Look { shape: :orrery, sheen: :violet }
  expect Soap.all.map(soap => Design { look, soap }.survival_percent()) == [30, 50, 70, 100]
  expect Soap.all.map(soap => Design { look, soap }.cost()) == [11, 12, 15, 19]
}
