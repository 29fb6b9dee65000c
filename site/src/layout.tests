test "each drum is inside the picture, and is the one that's found at its own corners" (
  layout: Layout,
  cell: Cell,
) {
  Place { at, scale } = layout.drum(cell)
  for (across, down) in [(-1.0, -1.0), (-1.0, 1.0), (1.0, -1.0), (1.0, 1.0)] {
    corner = Point {
      x: at.x + across * scale * flap_width / 2.0,
      y: at.y + down * scale * flap_height,
    }

    expect 0.0 < corner.x < layout.width and 0.0 < corner.y < layout.height
    expect layout.cell_at(corner) == cell and layout.lamp_at(corner) is none
  }
}

test "there's no drum at a lamp" (layout: Layout, row: RowNumber) {
  expect layout.cell_at(layout.lamp(row).at) is none
}

test "the space round a lamp takes nothing from a drum" {
  (layout, row) = (each(Layout.all), RowNumber(each(0..board.row_count)))
  (corner, opposite) = layout.space_round_lamp(row)
  for x in [corner.x + 0.01, (corner.x + opposite.x) / 2.0, opposite.x - 0.01] {
    for y in [corner.y + 0.01, layout.lamp(row).at.y, opposite.y - 0.01] {
      expect layout.lamp_at(Point { x, y }) == row and layout.cell_at(Point { x, y }) is none
    }
  }
}

test Layout.fitting {
  360, 740  => :narrow
  360, 300  => :narrow
  600, 960  => :narrow
  667, 375  => :wide
  700, 1000 => :wide
  1280, 800 => :wide
}
