fn scale_in_column(width: Int, height: Int) -> Int? {
  heap_scale(Extent { width, height }, Extent { width: 1000, height: 800 }, 3 * millimeter / 2)
}

// A heap grows until it meets the room's width or its height, or its ropes are 3 mm wide.
expect scale_in_column(1250, 500) == 800
expect scale_in_column(500, 800) == 1000
expect scale_in_column(300, 300) == 1351

// Ropes are 1.5007 mm wide at a scale of 0.676, and 1.4985 mm at 0.675.
expect scale_in_column(1479, 500) == 676
expect scale_in_column(1480, 500) is none

// The text may have left no room at all.
expect heap_scale(Extent { width: 9, height: 9 }, Extent { width: 99, height: each(0, -50) }, 1)
  is none
