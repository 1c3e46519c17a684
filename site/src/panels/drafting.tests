fn islet(year: Int, x: Int, y: Int) -> Coast {
  Coast { year, land: 1, shores: [[Point { x, y }, Point { x: x + 9, y }, Point { x, y: y + 9 }]] }
}

expect svg_path(islet(100, 10, 20)) == "M10,20 19,20 10,29Z"

test "centuries with no land don't crowd older coasts off the sheet" {
  coasts = List.filled_by(60, k => if k < 20 {
    islet(k * 100 + 100, 0, 0)
  } else {
    Coast { year: k * 100 + 100, land: 0, shores: [] }
  })

  expect latest(coasts, 6000, 16) == coasts[4..20]
  expect latest(coasts, 300, 16) == coasts[..3]
}

test "the sheet has room for every coast on it" (x: u8, y: u8, other_x: u8, other_y: u8) {
  (past, newest) =
    (islet(100, Int(x) * 6, Int(y) * 4), islet(150, Int(other_x) * 6, Int(other_y) * 4))
  sheet = sheet_for([past], newest)
  for point in past.shores[0] + newest.shores[0] {
    expect sheet.left < point.x < sheet.left + sheet.width
    expect sheet.top < point.y < sheet.top + sheet.height
  }
}
