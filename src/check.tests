import ./fixtures { deuteranopia, far_apart, hex, protanopia, readable, rgba }

test "one step in a stored color decides a check" {
  expect readable.is_met(typical, hex("#767676"), color.white)
  expect not readable.is_met(typical, hex("#777777"), color.white)
}

test "a score is rounded down, and one that equals its target passes" {
  // Red on white is 3.998.
  expect Metric.contrast.score(typical, hex("#ff0000"), color.white) == 3.99
  expect Target { metric: :contrast, minimum: 21 }.is_met(typical, color.black, color.white)
}

test "red on black is readable, except with protanopia" {
  expect readable.is_met(typical, hex("#ff0000"), color.black)
  expect not readable.is_met(protanopia, hex("#ff0000"), color.black)
}

test "red and green are far apart, except with deuteranopia" {
  expect far_apart.is_met(typical, hex("#d94040"), hex("#4a9b3f"))
  expect not far_apart.is_met(deuteranopia, hex("#d94040"), hex("#4a9b3f"))
}

test "a matrix multiplies light, or the stored values if it says so" {
  half: Matrix = [[0.5, 0.0, 0.0], [0.0, 0.0, -1.0], [0.0, 2.0, 0.0]]
  gray = hex("#c8c8c8")
  expect Vision { name: "Half", matrix: half }.sees(gray).rounded() == hex("#9200ff")
  expect Vision { name: "Half", matrix: half, space: :srgb }.sees(gray).rounded() == hex("#6400ff")
}

test "under any matrix, nothing scores less than a color against itself" (
  metric: Metric,
  vision: Vision,
  front: Rgb,
  back: Rgb,
) {
  expect metric.score(vision, front, front) == metric.lowest
  expect metric.score(vision, front, back) >= metric.lowest
}

test "under any matrix, a score is its measure rounded down, and is never clamped" (
  metric: Metric,
  vision: Vision,
  front: Rgb,
  back: Rgb,
) {
  measured = metric.hundredths(vision, front, back)
  expect F64(metric.score(vision, front, back).units) == measured.floor()
}

fn blended(metric: Metric, front: Str, back: Str, scene: Str) -> Text {
  (top, under) = metric.blend(Layers { front: rgba(front), back: rgba(back), scene: hex(scene) })
  "{top} {under}"
}

test "for a contrast, the back lies on the scene and the front on that" {
  expect blended(:contrast, "#ffffff", "#00000066", "#101820") == "#ffffff #0a0e13"
  expect blended(:contrast, "#ffffff", "#00000066", "#f0f0f0") == "#ffffff #909090"
  expect blended(:contrast, "#ffffff80", "#00000066", "#f0f0f0") == "#c8c8c8 #909090"
}

test "for a distance, each lies on the scene" {
  expect blended(:distance, "#e5534b80", "#57a33e80", "#101820") == "#7b3636 #345e2f"
  expect blended(:distance, "#e5534b80", "#57a33e80", "#f0f0f0") == "#eaa19d #a3c997"
}

test "a scene is needed just if it can show through" {
  (front, back) = (rgba(each("#ff0000", "#ff0000fe")), rgba(each("#00ff00", "#00ff00fe")))
  metric = each(Metric.all)
  looks = [color.black, color.white].map(scene => metric.blend(Layers { front, back, scene }))
  expect metric.needs_scene(front, back) == (looks[0] != looks[1])
}

test "progress runs from equal colors to the target, in either metric" {
  expect readable.progress(1) == 0 and far_apart.progress(0) == 0
  expect readable.progress(2.75) == 500_000_000 and far_apart.progress(7.5) == 500_000_000
  expect readable.progress(21) == 1_000_000_000
}

test "a pair meets a target of the score that's shown, and not the next one up" (
  metric: Metric,
  vision: Vision,
  front: Rgb,
  back: Rgb,
) {
  shown = metric.score(vision, front, back)
  expect Target { metric, minimum: shown }.is_met(vision, front, back)
  expect not Target { metric, minimum: shown + 0.01 }.is_met(vision, front, back)
}

fn dimmed_to(percent: Int) -> Vision {
  share = F64(percent) / 100.0
  Vision { name: "Dim", matrix: [[share, 0.0, 0.0], [0.0, share, 0.0], [0.0, 0.0, share]] }
}

test "white on black meets a target of 7 when it's dimmed to exactly that" {
  // (0.3 + 0.05) / 0.05 is 7.
  expect Target { metric: :contrast, minimum: 7 }.is_met(dimmed_to(30), color.white, color.black)
}

// With each channel full or off, the light is a whole number of millionths.
fn millionths_of_light(value: Rgb, percent: Int) -> Int {
  percent * (2126 * Int(value.red) + 7152 * Int(value.green) + 722 * Int(value.blue)) / 255
}

test "where whole numbers give a contrast exactly, the score agrees with them" {
  corners = ["#000000", "#ff0000", "#00ff00", "#0000ff", "#ffff00", "#ff00ff", "#00ffff", "#ffffff"]
  (front, back) = (hex(each(corners)), hex(each(corners)))
  for percent in 0..=100 {
    one = millionths_of_light(front, percent) + 50_000
    other = millionths_of_light(back, percent) + 50_000
    expect Metric.contrast.score(dimmed_to(percent), front, back).units
      == 100 * max(one, other) / min(one, other)
  }
}

// A search of all pairs of colors, in extended precision, found these. The first misses by 6e-14.
test "the colors that come nearest to each of WCAG's targets from below still fail it" {
  expect Metric.contrast.score(typical, hex("#8212db"), hex("#89bb09")) == 2.99
  expect Metric.contrast.score(typical, hex("#3e2217"), hex("#898cb8")) == 4.49
  expect Metric.contrast.score(typical, hex("#013740"), hex("#63d2ad")) == 6.99
}
