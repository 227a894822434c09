test "a sloping sky goes, even around a large mask, and a new star stays" {
  (width, height) = (260, 200)
  var pixels = List.filled_by(width * height, at => F32(500 + at % width - 2 * (at / width)))
  mask = List.filled_by(pixels.size, at => u8(Int(at % width < 100 and at / width < 70)))
  star = 150 * width + 150
  pixels[star] += 9000.0

  before = copy pixels
  remove_sky(edit pixels, mask, mask, width, height)
  for at, value in pixels {
    wanted: F32 = if mask[at] != 0 { before[at] } else if at == star { 9000.0 } else { 0.0 }
    expect (value - wanted).abs() < 2.0
  }
}

test "a broad glow goes too" {
  var pixels = List.filled_by(1024 * 20, at => 100.0 * (F32(at % 1024) / 300.0).sin())
  mask = List.filled(pixels.size, u8(0))
  remove_sky(edit pixels, mask, mask, 1024, 20)
  expect pixels.all(value => value.abs() < 1.0)
}

test "an image may be one pixel, masked or not" {
  var pixels = [F32(7.0)]
  (flag, wanted) = each((u8(0), F32(0.0)), (u8(1), F32(7.0)))
  remove_sky(edit pixels, [flag], [each(flag, 1)], 1, 1)
  expect pixels == [wanted]
}

test "a halo that fills a cell stays, and the glow under it goes" {
  side = 320
  covered = List.filled_by(side * side, at => {
    u8(Int((at % side - 150).pow(2) + (at / side - 160).pow(2) < 50 * 50))
  })

  halo = covered.map(flag => 40.0 * F32(flag))
  var pixels = List.filled_by(side * side, at => halo[at] + 100.0 * (F32(at % side) / 300.0).sin())
  remove_sky(edit pixels, List.filled(pixels.size, u8(0)), covered, side, side)
  for at, value in pixels { expect (value - halo[at]).abs() < 1.5 }
}
