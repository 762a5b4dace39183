pub fn hex(text: Str) -> Rgb { Rgb.read(text) else panic("that's a color") }

test "a color reads back from its text" (color: Rgb) { expect Rgb.read("{color}") == color }

test "a color is six hex digits, in either case" {
  expect Rgb.read("#0A65bd") == Rgb { red: 10, green: 101, blue: 189 }
  expect "{hex("#0A65BD")}" == "#0a65bd"
  expect Rgb.read(each("", "red", "0065bd", "#fff", "#0065bdff", "#0065bg", "#+065bd", "#ééé"))
    is none
}

test "the primaries have their published CIELAB values" {
  (text, lightness, a, b) = each(
    ("#ff0000", 53.24, 80.09, 67.20),
    ("#00ff00", 87.73, -86.18, 83.18),
    ("#0000ff", 32.30, 79.19, -107.86),
    ("#808080", 53.59, 0.0, 0.0),
    ("#0a0a0a", 2.74, 0.0, 0.0),
    ("#ffffff", 100.0, 0.0, 0.0),
  )

  lab = hex(text).lab()
  expect (lab.lightness - lightness).abs() < 0.01
  expect (lab.a - a).abs() < 0.01 and (lab.b - b).abs() < 0.01
}

// From Sharma, Wu and Dalal's table. Each row has two colors and their difference.
const published: List<[F64; 7]> = [
  [50.0, 2.6772, -79.7751, 50.0, 0.0, -82.7485, 2.0425],
  [50.0, 3.1571, -77.2803, 50.0, 0.0, -82.7485, 2.8615],
  [50.0, -1.3802, -84.2814, 50.0, 0.0, -82.7485, 1.0],
  [50.0, 0.0, 0.0, 50.0, -1.0, 2.0, 2.3669],
  [50.0, 2.49, -0.001, 50.0, -2.49, 0.0009, 7.1792],
  [50.0, 2.49, -0.001, 50.0, -2.49, 0.0011, 7.2195],
  [50.0, -0.001, 2.49, 50.0, 0.0009, -2.49, 4.8045],
  [50.0, -0.001, 2.49, 50.0, 0.0011, -2.49, 4.7461],
  [50.0, 2.5, 0.0, 50.0, 0.0, -2.5, 4.3065],
  [50.0, 2.5, 0.0, 73.0, 25.0, -18.0, 27.1492],
  [50.0, 2.5, 0.0, 61.0, -5.0, 29.0, 22.8977],
  [50.0, 2.5, 0.0, 56.0, -27.0, -3.0, 31.903],
  [50.0, 2.5, 0.0, 58.0, 24.0, 15.0, 19.4535],
  [60.2574, -34.0099, 36.2677, 60.4626, -34.1751, 39.4387, 1.2644],
  [63.0109, -31.0961, -5.8663, 62.8187, -29.7946, -4.0864, 1.263],
  [22.7233, 20.0904, -46.694, 23.0331, 14.973, -42.5619, 2.0373],
  [90.8027, -2.0831, 1.441, 91.1528, -1.6435, 0.0447, 1.4441],
  [2.0776, 0.0795, -1.135, 0.9033, -0.0636, -0.5514, 0.9082],
]

test "differences match the published ones" {
  for row in published {
    first = Lab { lightness: row[0], a: row[1], b: row[2] }
    second = Lab { lightness: row[3], a: row[4], b: row[5] }
    expect (ciede2000(first, second) - row[6]).abs() < 0.0001
  }
}

test "a difference is the same both ways, and 0 from itself" (first: Rgb, second: Rgb) {
  expect ciede2000(first.lab(), second.lab()) == ciede2000(second.lab(), first.lab())
  expect difference(first, second) >= 0
  expect difference(first, first) == 0
}

expect difference(hex("#000000"), hex("#ffffff")) == 100
expect round_down(19.996) == 19.99
