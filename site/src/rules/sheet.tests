fn sheet_with(width: Span, height: Span, first: Stroke) -> Sheet {
  var sheet = Sheet(Stock { length: 96, width: 48, kerf: 2, grain: :either })
  sheet.cut_out(Piece { label: "A1", opening_id: 0, width, height }, 0, :upright, first)
  sheet
}

test "a crosscut first leaves the end of the sheet whole" {
  sheet = sheet_with(30, 50, :crosscut)
  expect sheet.placed.map(p => p.rect) == [Rect { x: 0, y: 0, width: 50, height: 30 }]
  expect sheet.cuts.map(cut => (cut.stroke, cut.keep)) == [(:crosscut, 50), (:rip, 30)]
  expect sheet.offcuts.sorted_by(rect => rect.x)
    == [Rect { x: 0, y: 32, width: 50, height: 16 }, Rect { x: 52, y: 0, width: 44, height: 48 }]
}

test "a rip first leaves a strip as long as the sheet" {
  sheet = sheet_with(30, 50, :rip)
  expect sheet.offcuts.sorted_by(rect => rect.x)
    == [Rect { x: 0, y: 32, width: 96, height: 16 }, Rect { x: 52, y: 0, width: 44, height: 30 }]
}

test "a piece the size of the sheet takes no cut" {
  sheet = sheet_with(48, 96, :rip)
  expect sheet.cuts.is_empty() and sheet.offcuts.is_empty()
}

test "a trim no wider than the blade is a cut, but leaves no offcut" {
  sheet = sheet_with(47, 94, :rip)
  expect sheet.cuts.size == 2 and sheet.offcuts.is_empty()
}
