const sample = `
  {
    "south": 48.5, "west": -123.2, "cell_width": 0.02, "cell_height": 0.01, "variation": 15.2,
    "terrain": [".#", "x."],
    "hours": [
      {"time": "2027-06-05T09:00:00Z", "currents": [[[1, 2], null], [[3, 4], [5, -6]]]},
      {"time": "2027-06-05T11:00:00Z", "currents": [[[7, 8], null], [null, [0, 0]]]}
    ]
  }
  `

fn terrain_at(chart: Chart, latitude: Latitude, longitude: Longitude) -> Terrain? {
  chart.terrain_at(chart.point_of(Position { latitude, longitude }))
}

test "the first row is the northern one, and a cell has its south and west edges" {
  chart = decode(sample)
  expect terrain_at(chart, 48.5, -123.2) == :excluded
  expect terrain_at(chart, 48.51, -123.2) == :water
  expect terrain_at(chart, 48.51, -123.18) == :land
  expect terrain_at(chart, 48.509999999, -123.18) == :water
  expect terrain_at(chart, each(48.499999999, 48.52), -123.19) is none
  expect terrain_at(chart, 48.505, each(-123.200000001, -123.16)) is none
}

test "a chart may span the 180th meridian" {
  chart = decode(sample.replace("-123.2", "179.98"))
  expect terrain_at(chart, 48.515, 179.99) == :water
  expect terrain_at(chart, 48.515, each(180, -180, -179.99)) == :land
}

test "a null cell and a skipped hour stay missing" {
  expect json.encode(decode(sample).hours)
    == `[[[[3,4],[5,-6]],[[1,2],null]],[],[[null,[0,0]],[[7,8],null]]]`
}

test "a flawed grid is refused" {
  expect decode(sample.replace(`".#", "x."`, each("", `""`))) fails Flaw.empty
  expect decode(sample.replace(`"x."`, `"x"`)) fails Flaw.terrain_shape
  expect decode(sample.replace(`"x."`, `"x "`)) fails Flaw.terrain_symbol
  expect decode(sample.replace("48.5", each("84.99", "-85.01"))) fails Flaw.too_large
  expect decode(sample.replace(each("[1, 2], ", "[[7, 8], null], "), "")) fails Flaw.currents_shape(
    _
  )
}

test "hours have to be whole, and in order" {
  expect decode(sample.replace("T11:00", "T11:30")) fails Flaw.not_on_the_hour(_)
  expect decode(sample.replace("T11", each("T09", "T08"))) fails Flaw.out_of_order(_)
  expect decode(sample.replace("2027-06-05T11", "2207-06-05T11")) fails Flaw.too_late(_)
}

test "half a current, a filler for missing data or a forgotten variation is refused" {
  expect decode(
    sample.replace("[1, 2]", each("[1]", "[]", "[1, null]", "[-9999, -9999]"))
  ) fails json.Error { .. }
  expect decode(sample.replace(`"variation": 15.2,`, "")) fails json.Error { .. }
}

test "a chart is accepted just when no part of a current is over 900 cm/s, wherever it is" {
  (current, changed, place) = each(
    ("[1, 2]", "[N, 2]", "hours[0].currents[0][0][0]"),
    ("[5, -6]", "[5, N]", "hours[0].currents[1][1][1]"),
    ("[3, 4]", "[N, 4]", "hours[0].currents[1][0][0]"),                    // in excluded water
    ("[[7, 8], null]", "[[7, 8], [0, N]]", "hours[1].currents[0][1][1]"),  // on land
  )
  for speed in -1300..=1300 {
    file = sample.replace(current, changed.replace("N", "{speed}"))
    if speed.abs() <= 900 {
      expect decode(file) succeeds
    } else {
      expect decode(file) fails json.Error { path, .. } and path == place
    }
  }
}

type Digit = Int where 0 <= it <= 9

test "a current of any length that's beyond the limit is told that limit" (digits: List<Digit>) {
  number = each("901", "-901", "1000") + digits.map(digit => "{digit}").join("")
  (changed, part) = each(("[N, -6]", 0), ("[5, N]", 1))
  expect decode(sample.replace("[5, -6]", changed.replace("N", number))) fails json.Error(error)
    and "{error}" == "\"hours[0].currents[1][1][{part}]\": must be -900 to 900"
}

test "a current that isn't a whole number in plain digits is told what's wrong with it" {
  (number, advice) = each(("1.5", "must be a whole number"), ("1e5", "can't have an exponent"))
  expect decode(sample.replace("[1, 2]", "[{number}, 2]")) fails json.Error { reason, .. }
    and "{reason}" == advice
}

test "a first hour that isn't whole is refused" {
  time = each("T09:30:00", "T09:00:00.001")
  expect decode(sample.replace("T09:00:00", time)) fails Flaw.not_on_the_hour(_)
}
