test "pixels are four bytes each, row by row" {
  bytes = List.filled_by(24, i => if i == 23 { u8(255) } else { u8(i) })
  picture = Picture { bytes, width: 3, height: 2 }
  expect picture.size() == 6
  expect picture.color(picture.index(1, 1)) == rgb(16, 17, 18)
  expect picture.is_opaque(5) and not picture.is_opaque(4)
  expect picture.find(2, 1) == 5 and picture.find(3, 0) is none and picture.find(0, -1) is none
  expect picture.encloses(Rect { x: 1, y: 0, width: 2, height: 2 })
  expect not picture.encloses(Rect { x: 1, y: 1, width: 2, height: 2 })
}
