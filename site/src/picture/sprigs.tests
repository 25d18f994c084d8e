// The color of a gentian's petal, halfway out from its middle.
fn petal_at(age: F32) -> Rgba {
  stalk = Stalk { species: :gentian, foot: vec2(0, 3), head: vec2(0, 0), size: 1, age, shelter: 1 }
  stalk.color_at(vec2(0, -0.5), Air(day: 0, snow_line: 0, time: 0, pixel: 0.05))
}

test "a blue flower fades to straw in the pile, and darkens just before it spoils" {
  (fresh, dry, rotten) = (petal_at(0), petal_at(0.85), petal_at(1))
  expect fresh.b > 4 * fresh.r
  expect dry.b < fresh.b * 0.6 and dry.r > 3 * fresh.r
  expect rotten.r < dry.r / 2 and rotten.b < rotten.r
}
