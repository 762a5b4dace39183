import glue

const red = Hls { hue: 0.0, lightness: 0.5, saturation: 1.0 }

test "a batch is converted in order, and rounded to the nearest" {
  batch = [
    red,
    Hls { hue: 0.6, lightness: 0.4, saturation: 0.7 },
    Hls { hue: 0.3, lightness: 0.25, saturation: 0.0 },
  ]

  expect convert(batch).map(each => "{each}") == ["#ff0000", "#1f58ad", "#404040"]
  expect convert([]).is_empty()
}

// The formula of CSS Color 4, which isn't the one that colorsys uses.
fn css_channel(candidate: Hls, offset: F64) -> F64 {
  sector = (offset + 12.0 * candidate.hue) % 12.0
  reach = candidate.saturation * min(candidate.lightness, 1.0 - candidate.lightness)
  255.0 * (candidate.lightness - reach * min(sector - 3.0, 9.0 - sector).clamp(-1.0, 1.0))
}

test "colorsys passes the checks, and agrees with CSS, even at the edges" {
  var batch = List<Hls>()
  for hue in 0..=60 {
    for lightness in 1..20 {
      for saturation in [0.0, 1e-17, 1e-12, 0.001, 0.3, 0.77, 1.0] {
        batch.push(Hls { hue: F64(hue) / 60.0, lightness: F64(lightness) / 20.0, saturation })
      }
    }
  }

  for index, rgb in convert(batch) {
    for (channel, offset) in [(rgb.red, 0.0), (rgb.green, 8.0), (rgb.blue, 4.0)] {
      expect (F64(channel) - css_channel(batch[index], offset)).abs() < 0.500001
    }
  }
}

test "a value that's out of range is refused, in either direction" {
  value = each(-0.001, 1.001, F64.nan(), F64.infinity())
  is_on_the_way_back = each(true, false)
  if is_on_the_way_back { Converter.convert.answer_next(:ok([1.0, 0.0, 0.0])) }
  Converter.convert.answer_next(:ok([value, 0.5, 1.0]))
  expect convert([red]) fails :out_of_range
}

test "a color that doesn't convert back is refused" {
  // These differ from red in only their hue, lightness or saturation.
  wrong = each([1.0, 0.001, 0.0], [0.999, 0.0, 0.0], [0.999, 0.001, 0.001])
  Converter.convert.answer_next(:ok(copy wrong[..]))
  expect convert([red]) fails :no_round_trip
}

test "one such color spoils its batch, wherever it is" {
  var channels: List<F64> = [1.0, 0.0, 0.0, 1.0, 0.0, 0.0, 1.0, 0.0, 0.0]
  channels[3 * each(0..3) + 1] = 0.001
  Converter.convert.answer_next(:ok(channels))
  expect convert([red, red, red]) fails :no_round_trip
}

test "candidates at either limit of lightness make new colors" {
  var batch = List<Hls>()
  for hue in 0..=60 {
    for saturation in 0..=100 {
      for lightness in [0.15, 0.8 - 1e-12] {
        batch.push(Hls { hue: F64(hue) / 60.0, lightness, saturation: F64(saturation) / 100.0 })
      }
    }
  }

  expect new_colors(batch).map(each => each.rgb) == convert(batch)
}

// Both channels are halves here, and round up. A random candidate has no real chance of being one.
test "a tie that would round to over 80% is refused" {
  tie = Hls { hue: 0.0, lightness: 0.8, saturation: 0.5 }
  expect "{convert([tie])[0]}" == "#e6b3b3"
  expect new_colors([tie]) fails :illegible
}

test "a color that's too dark or too pale is refused, even if Python says it converts back" {
  (highest, lowest) = each((0.0, 0.0), (75.0, 0.0), (255.0, 154.0), (255.0, 255.0))
  Converter.convert.answer_next(:ok([lowest / 255.0, highest / 255.0, lowest / 255.0]))
  Converter.convert.answer_next(:ok([red.hue, red.lightness, red.saturation]))
  expect new_colors([red]) fails :illegible
}

test "a batch of the wrong size is refused" {
  Converter.convert.answer_next(:ok(List.filled(each(0, 2, 4, 6), 0.0)))
  expect convert([red]) fails :wrong_count
}

test "an exception or a silence is reported" {
  Converter.convert.answer_next(:failed(glue.LibraryError { message: "ValueError" }))
  expect convert([red]) fails :raised("ValueError")
  Converter.convert.answer_next(each(:canceled, :malformed))
  expect convert([red]) fails :no_answer
}

test "a late answer is asked for once more, and then given up on" {
  Converter.convert.answer_next(:timed_out)
  Converter.convert.answer_next(:timed_out)
  expect convert([red]) fails :no_answer
  expect Converter.convert.calls.size == 2
}
