test "each drum is inside the picture, and is the one that's found at its own corners" (
  layout: Layout,
  cell: Cell,
) {
  Place { at, scale } = layout.drum(cell)
  for (across, down) in [(-1.0, -1.0), (-1.0, 1.0), (1.0, -1.0), (1.0, 1.0)] {
    corner = Point {
      x: at.x + across * scale * flap_width / 2.0,
      y: at.y + down * scale * flap_height,
    }

    expect 0.0 < corner.x < layout.width and 0.0 < corner.y < layout.height
    expect layout.cell_at(corner) == cell
  }
}

test "there's no drum at a lamp" (layout: Layout, row: RowNumber) {
  expect layout.cell_at(layout.lamp(row).at) is none
}

test Layout.fitting {
  360, 740  => :narrow
  360, 300  => :narrow
  600, 960  => :narrow
  667, 375  => :wide
  700, 1000 => :wide
  1280, 800 => :wide
}
