test "a new bar has no fit, and the pattern fits perfectly" {
  order = each(Order.all)
  expect order.fit(stock) == 0 and order.fit(pattern(order)) == 100
}

test "two units out are forgiven, and three aren't" {
  var shape = pattern(:chisel)
  shape.width[4] += 2
  expect Order.chisel.fit(shape) == 100
  shape.width[4] += 1
  expect Order.chisel.fit(shape) == 97
}

test "a bar that's further off than a new one has no fit" {
  expect Order.chisel.fit(pattern(:hook)) == 0
}

test "bringing a spot closer never lowers the fit" (blows: List<(Section, Face)>, order: Order) {
  var worked = bar.Bar.new()
  for (at, face) in blows.first_items(6) { _ = worked.strike(at, face, 3) }
  for at in 0..section_count {
    var closer = copy worked.shape
    closer.thickness[at] -= order.excess(closer, :flat, at).sign()
    closer.width[at] -= order.excess(closer, :edge, at).sign()
    expect order.fit(closer) >= order.fit(worked.shape)
  }
}
