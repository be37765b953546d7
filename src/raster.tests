// Each pixel holds its own position.
type Grid { rows: Int }

Grid is Raster {
  fn width(self) -> Int { 2 }
  fn height(self) -> Int { @rows }
  fn row(self, y: Int) -> List<Pixel> {
    List.filled_by(2, x => Pixel { red: u8(x), green: u8(y), blue: 9 })
  }
}

test "a PPM file has every row once, in order" {
  rows = each(1, 63, 64, 65, 130)
  var expected = concat(["P6\n2 {rows}\n255\n"]), written = List<u8>()
  for y in 0..rows { expected.extend([0, u8(y), 9, 1, u8(y), 9]) }
  write_ppm(Grid { rows }, bytes => written.extend(bytes))
  expect written == expected
}
