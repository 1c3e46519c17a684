fn flooded(seabed: Int, lava: Amount) -> Column {
  var column = Column(seabed)
  column.add_lava(Melt.fresh(lava))
  column
}

test "lava grows a roof while it's still hot, and sets when its heat is gone" {
  var column = flooded(0, 1000)
  column.cool(40_000)
  expect (column.roof, column.lava, column.rock) == (40, 960, 0)
  column.cool(50_000)
  expect (column.roof, column.lava, column.rock) == (90, 500, 410)
  column.cool(50_000)
  expect (column.roof, column.lava, column.rock, column.heat) == (0, 0, 1000, 0)
}

test "losing more heat never leaves more lava" (lava: u16, loss: u32, extra: u16) {
  var warmer = flooded(0, lava), cooler = flooded(0, lava)
  warmer.cool(loss)
  cooler.cool(Int(loss) + extra)
  expect cooler.lava <= warmer.lava
}

test "lava that flows away is as warm as what stays" {
  var column = flooded(0, 1040)
  column.cool(40_000)
  melt = column.take_lava(250)
  expect (melt.lava, melt.heat, column.lava, column.heat) == (250, 16_000, 750, 48_000)
}

test "lava of any depth can be measured and moved" {
  depth = each(1000 * meter, 5000 * meter, most_material)
  var column = flooded(0, depth)
  expect column.warmth() == 1000
  expect column.take_lava(depth / 2) == Melt.fresh(depth / 2)
}

test "lava shatters below sea level, and not on land" {
  var wet = flooded(-1, 500), dry = flooded(0, 500)
  wet.quench()
  dry.quench()
  expect (wet.lava, wet.loose_ash, dry.lava, dry.loose_ash) == (0, 500, 500, 0)
}

test "ash under rock can't be taken until the rock is worn through" {
  var column = Column(0)
  column.add_ash(300)
  column.add_lava(Melt.fresh(100))
  column.cool(10_000)
  column.grind(99)
  expect column.take_ash(1000) == 99
  column.grind(99)
  expect column.take_ash(1000) == 301
}
