import ../life/meadow
import ../rules/slope { Den, Plot }

test "a window of the world's shape shows all of it" {
  expect (Camera().to_world(vec2(960, 600)) - vec2(192, 120)).length() < 0.001
}

test "a wide window keeps both the summit and the trees in view" {
  var camera = Camera()
  camera.resize(vec2(1920, 900))
  expect camera.to_world(vec2(0, 0)).y < 4 and camera.to_world(vec2(0, 900)).y > 116
  expect camera.to_world(vec2(960, 0)).x.is_near(96, 0.001)
}

test "zooming keeps the point under the pointer where it is" {
  var camera = Camera()
  camera.drag(vec2(200, 400), vec2(200, 400), 3)
  expect (camera.to_world(vec2(200, 400)) - vec2(40, 80)).length() < 0.001
  expect camera.view().size.x.is_near(64, 0.001)
}

test "a narrow window can be moved to a den at the edge" {
  var camera = Camera()
  camera.resize(vec2(390, 800))
  camera.center_on(vec2(19, 42))
  expect camera.to_world(vec2(0, 0)).length() < 0.001
}

test "no window or gesture shows anything beyond the margins" (
  width: u16,
  height: u16,
  drags: List<(i16, i16, u8)>,
) {
  var camera = Camera()
  camera.resize(vec2(F32(width), F32(height)))
  for (x, y, scale) in drags {
    camera.drag(vec2(0, 0), vec2(F32(x), F32(y)), F32(scale) / 50)
  }

  Camera2d { top_left, size } = camera.view()
  expect top_left.x > -36.01 and top_left.y > -0.01
  expect top_left.x + size.x < 228.01 and top_left.y + size.y < 120.01
}

test "in any window, the keys can aim a handful at any plant, and keep it in view" (
  width: u16,
  height: u16,
  plot: Plot,
) {
  var camera = Camera()
  camera.resize(vec2(F32(width % 4000) + 200, F32(height % 2000) + 200))
  camera.steer(vec2(0, 0), most_zoom)
  goal = place.root_of(plot)

  // An arrow pushes the picture by a tenth of the window. This presses whichever gets nearest.
  loop {
    pressed = [vec2(0, 0), vec2(1, 0), vec2(-1, 0), vec2(0, 1), vec2(0, -1)].map(arrow => {
      var next = copy camera
      next.steer(arrow * camera.window / 10, 1)
      next
    })

    nearest = pressed.min_by(next => ((next.aim - goal).length() * 1e4).to_int_clamped())
    if nearest?.aim == camera.aim { break }
    camera = nearest else break
  }

  expect ((camera.aim - goal) / meadow.handful_radii).length() < 1
  Camera2d { top_left, size } = camera.view()
  offset = camera.aim - top_left
  expect 0 <= offset.x <= size.x and 0 <= offset.y <= size.y
}

fn is_shown(camera: Camera, part: Area, clearing: Area, slack: F32) -> Bool {
  (low, high) = (camera.to_world(clearing.low - slack), camera.to_world(clearing.high + slack))
  low.x <= part.low.x and low.y <= part.low.y and part.high.x <= high.x and part.high.y <= high.y
}

// Tries a hundred zooms, and at each drags the middle of the part to the middle of the clearing.
fn could_be_shown(window: Vec2, part: Area, clearing: Area) -> Bool {
  List.filled_by(101, k => 1 + F32(k) / 20).any(zoom => {
    camera = Camera { window, zoom, aim: (part.low + part.high) / 2 }
    offset = ((clearing.low + clearing.high) - window) / 2 * camera.units_per_pixel()
    is_shown(Camera { ..camera, aim: camera.aim - offset }, part, clearing, slack: 0)
  })
}

test "from any view, a den is brought into any clearing that a drag and a pinch could bring it to" (
  size: (u16, u16),
  covered: (u8, u8, u8, u8),
  start: (u8, u8, u8),
  den: Den,
) {
  window = vec2(F32(size.0 % 2000) + 280, F32(size.1 % 1200) + 280)
  clearing = Area {
    low: window * vec2(F32(covered.0), F32(covered.1)) / 550,
    high: window - window * vec2(F32(covered.2), F32(covered.3)) / 550,
  }

  part = Area { low: place.door_of(den) - vec2(8, 9), high: place.door_of(den) + vec2(8, 4) }
  before = Camera { window, aim: vec2(F32(start.0), F32(start.1)), zoom: 1 + F32(start.2) / 51 }

  // The page asks on every frame, and it may take two.
  var camera = copy before
  for _ in 0..2 { camera.reveal(part, clearing) }
  if could_be_shown(window, part, clearing) { expect is_shown(camera, part, clearing, slack: 1) }
  if is_shown(before, part, clearing, slack: 0) { expect camera == before }

  // After that it mustn't creep, even if there's no room.
  first = camera.view()
  camera.reveal(part, clearing)
  expect (camera.view().top_left - first.top_left).length() < 0.01
  expect (camera.view().size - first.size).length() < 0.01
}
