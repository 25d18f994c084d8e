// What the card shows, where it is, and whether its den can be seen.
import shading { Vec2, vec2 }
import test_tabs { BoundingBox, BrowserTab, css, wait }
import ../helpers/tabs {
  canvas, counts, drag, locate, open_paused, open_playing, paint, settle, tap_at, zoom_right_in,
}
import ../rules/slope { Den }

with test_tabs

test "tapping a haypile shows its pika's plan, and sows nothing" {
  tab = open_playing()
  tab.click("Pause")
  wait(1s)
  tally = tab.texts(counts)
  tap_at(tab, :mouse, locate(tab, place.door_of(1) - vec2(0, 3)), on: canvas)
  wait(1s)
  expect tab.texts(css("h2")) == ["Pebble"] and tab.texts(counts) == tally
  expect tab.texts(css(".months small")) == ["November", "27 weeks, at 6 sprigs each", "May"]
  expect tab.count(css(".week")) == 27 and tab.count(css(".week.leanest")) == 1
  expect tab.count(css(".week .portion.bitter")) > 20
  lean = tab.count(css(".week.leanest .portion"))
  expect tab.has_text(css(".lean"), ", with {lean} sprig")

  tab.click("Close")
  wait(1s)
  expect tab.count(css("h2")) == 0
}

// Goes round all the dens, and returns what each pika is doing, by its name.
fn read_every_card(tab: BrowserTab) -> Map<Text, Text> {
  var doings = Map<Text, Text>()
  for _ in 0..slope.den_count {
    tab.press("n")
    wait(200ms)
    doings[tab.texts(css("h2"))[0]] = tab.texts(css(".doing"))[0]
  }

  doings
}

test "each card says what its pika is doing, before and after the snow comes down in a pause" {
  tab = open_paused()
  in_june = read_every_card(tab)
  for (name, doing) in [
    ("Sorrel", "Searching for paintbrush."),
    ("Pebble", "Gathering gentian."),
    ("Moss", "Exploring."),
    ("Cairn", "Carrying 4 sprigs home."),
    ("Fescue", "Taking it easy."),
    ("Tarn", "Grazing on clover."),
  ] {
    expect in_june.get(name) == doing
  }

  tab.type("Snow line", "52")
  in_snow = read_every_card(tab)
  expect in_snow.get("Moss") == "Running home through the snow."
  expect in_snow.get("Fescue") == "Snowed in, and wide awake."
}

// As large as a haypile can be drawn. It's measured here, so that a slip in its frame would show.
fn haypile(tab: BrowserTab, den: Den) -> BoundingBox {
  (x, y) = locate(tab, place.door_of(den) - vec2(8, 7.5))
  (right, bottom) = locate(tab, place.door_of(den) + vec2(8, 1))
  BoundingBox { x, y, width: right - x, height: bottom - y }
}

fn is_inside(box: BoundingBox, outer: BoundingBox) -> Bool {
  outer.x <= box.x <= outer.x + outer.width - box.width
    and outer.y <= box.y <= outer.y + outer.height - box.height
}

fn check_in_view(tab: BrowserTab, den: Den) {
  (pile, card) = (haypile(tab, den), tab.bounding_box(css(".den-card")))
  window = tab.bounding_box(canvas)
  expect is_inside(pile, window) and not pile.overlaps(card)
  expect not tab.bounding_boxes(css(".banner, .toolbar")).any(box => box.overlaps(pile))
  expect not tab.bounding_boxes(css("hgroup, .toolbar")).any(box => box.overlaps(card))
  expect is_inside(card, window)
  expect is_inside(tab.bounding_box(css("h2")), card) and is_inside(tab.bounding_box("Close"), card)
}

// The outlook is whole, and neither cut off by the card's edge nor under its heading.
fn check_fate_in_view(tab: BrowserTab) {
  fate = tab.bounding_box(css(".fate"))
  expect is_inside(fate, tab.bounding_box(css(".den-card")))
  expect not fate.overlaps(tab.bounding_box(css(".den-card header")))
}

// Every pika's card has the button, whole and clear of its neighbors.
fn check_feed_in_view(tab: BrowserTab) {
  if tab.texts(css("h2")) == ["An empty den"] { return }
  feed = tab.bounding_box("Feed")
  expect is_inside(feed, tab.bounding_box(css(".den-card")))
  expect not tab.bounding_boxes(css("h2, meter, .fate")).any(box => box.overlaps(feed))
}

fn visit_every_den(tab: BrowserTab) {
  for den in 0..slope.den_count {
    tab.press("n")
    settle()
    check_in_view(tab, den)
    check_fate_in_view(tab)
    check_feed_in_view(tab)
  }
}

test "N shows each haypile and outlook, on a phone that's upright or sideways and on a laptop" {
  set_time_limit(3m)
  (width, height) = each((390, 844), (375, 667), (844, 390), (1280, 800))
  visit_every_den(open_paused(width, height))
}

test "a small phone shows each haypile and outlook while the banner is at its tallest" {
  set_time_limit(3m)
  tab = open_paused(375, 667)
  tab.type("Snow line", "20")
  tab.click("Hurry")
  wait(2.4s)
  tab.click("Pause")
  tab.type("Snow line", "0")
  settle()
  expect tab.has_text(css(".date"), "lost so far") and tab.has_text(css(".news"), "Bitter flowers")
  expect tab.texts(css(".trouble")) == ["Pebble is starving, beside hay that's still too bitter."]
  visit_every_den(tab)
}

test "the next den's card starts at its outlook, however far the last was scrolled" {
  tab = open_paused(375, 667)
  tab.press("n")
  settle()
  tab.scroll_by(css(".den-card"), 0.0, 300.0)
  settle()
  expect tab.bounding_box(css(".fate")).y < tab.bounding_box(css("h2")).y
  tab.press("n")
  settle()
  check_fate_in_view(tab)
}

// Takes the Look tool, and drags a point of the world as near as it goes to a point of the window.
// Each drag starts in a corner, where nothing covers the picture.
fn bring_to(tab: BrowserTab, at: Vec2, to_x: F64, to_y: F64) {
  window = tab.bounding_box(canvas)
  (right, bottom) = (window.width - 2.0, window.height - 2.0)
  var last = (0.0, 0.0)
  tab.press("l")
  for _ in 0..16 {
    (x, y) = locate(tab, at)
    (across, down) = (to_x - x, to_y - y)
    if across.abs() + down.abs() < 20.0 or (x, y) == last { break }
    last = (x, y)
    from_x = if across < 0.0 { right } else { 2.0 }
    from_y = if down < 0.0 { bottom } else { 2.0 }
    to = ((from_x + across).clamp(2.0, right), (from_y + down).clamp(2.0, bottom))
    drag(tab, :mouse, (from_x, from_y), to, on: canvas)
  }

  settle()
}

// How many points of a handful's patch show the blue of gentian.
fn gentian_near(tab: BrowserTab, at: Vec2) -> Int {
  paint(tab, 200ms)
  ((left, top), (right, bottom)) = (locate(tab, at - vec2(2, 2.5)), locate(tab, at + vec2(2, 1.5)))
  List.filled_by(100, k => (F64(k % 10) / 9.0, F64(k / 10) / 9.0)).count(((across, down)) => {
    color = tab.color_at(canvas, left + (right - left) * across, top + (bottom - top) * down)
    color.b > 180 and color.r < color.b - 50
  })
}

test "on a phone, a handful can be sown beside a low den while its card is open" {
  set_time_limit(3m)
  tab = open_paused(390, 844, has_gpu: true)
  den = each(16, 18)
  door = place.door_of(den)
  bring_to(tab, door, 195.0, 680.0)
  tap_at(tab, :finger, locate(tab, door - vec2(0, 3)), on: canvas)
  settle()
  check_in_view(tab, den)

  bed = door + vec2(14, -2)
  expect gentian_near(tab, bed) == 0
  tab.click("Gentian")
  tap_at(tab, :finger, locate(tab, bed), on: canvas)
  settle()
  tab.click("Play")
  wait(2s)
  expect gentian_near(tab, bed) >= 10
  check_in_view(tab, den)
}

// These are at the sides, the top and the bottom, where the view has the least room to move.
const outer_dens: [Den; _] = [0, 1, 4, 9, 10, 15, 17]

test "N shows each haypile in windows of many shapes, even from a view that's zoomed right in" {
  set_time_limit(3m)
  (width, height) = each((375, 667), (389, 667), (430, 932), (768, 1024), (667, 375), (1920, 900))
  tab = open_paused(width, height)
  for den in 0..slope.den_count {
    if outer_dens.has(den) { zoom_right_in(tab) }
    tab.press("n")
    if not outer_dens.has(den) { continue }
    settle()
    check_in_view(tab, den)
  }
}

test "a haypile that's tapped stays in view, wherever it was in a view that's zoomed right in" {
  set_time_limit(12m)
  (width, height) = each((375, 667), (667, 375))
  tab = open_paused(width, height, has_gpu: true)
  panel = tab.bounding_box(css(".tally"))
  below_counts = max(F64(height) * 0.4, panel.y + panel.height + 25.0)
  for den in [1, 4, 15, 17] {
    for across in [0.1, 0.47] {
      zoom_right_in(tab)
      pile = place.door_of(den) - vec2(0, 3)
      bring_to(tab, pile, F64(width) * across, below_counts)
      tap_at(tab, :finger, locate(tab, pile), on: canvas)
      settle()
      check_in_view(tab, den)
      tab.press("escape")
    }
  }
}

test "a den that's chosen from the news stays in view as the news changes and the phone turns" {
  tab = open_paused(375, 667)
  tab.click("Sorrel can't find enough paintbrush. Sow some near the den.")
  for (shift, width, height) in [(0, 375, 667), (52, 667, 375), (52, 375, 667), (0, 375, 667)] {
    tab.type("Snow line", "{shift}")
    tab.resize(width, height)
    settle()
    check_in_view(tab, 0)
  }
}

test "in a window that's too small for everything, the card still leaves its haypile in view" {
  set_time_limit(3m)
  (width, height) = each((320, 480), (360, 560), (400, 320), (568, 320))
  tab = open_paused(width, height)
  for den in 0..slope.den_count {
    tab.press("n")
    settle()
    expect is_inside(haypile(tab, den), tab.bounding_box(canvas))
    expect not haypile(tab, den).overlaps(tab.bounding_box(css(".den-card")))
    expect not tab.overflows_horizontally(css(".den-card"))
    expect tab.bounding_box(css("meter")).width >= 20
  }
}

test "once a den is chosen, the view can still be dragged away from it" {
  tab = open_paused(375, 667)
  tab.press("n")
  settle()
  bring_to(tab, place.door_of(15), 187.0, 333.0)
  expect is_inside(haypile(tab, 15), tab.bounding_box(canvas)) and haypile(tab, 0).x < -375.0
  expect tab.texts(css("h2")) == ["Sorrel"]
}

test "a tap on a haypile that's already in the clear doesn't move the view" {
  tab = open_paused(1280, 800)
  before = tab.attribute(canvas, "data-view")
  for den in [0, 5, 12, 18] {
    tap_at(tab, :finger, locate(tab, place.door_of(den) - vec2(0, 3)), on: canvas)
    settle()
    expect tab.count(css("h2")) == 1 and tab.attribute(canvas, "data-view") == before
    tab.press("escape")
    settle()
  }
}

test "on a phone that's held sideways, the top of the card is in the window" {
  tab = open_playing(740, 320)
  tab.press("n")
  wait(1s)
  expect tab.bounding_box("Close").y >= 0
}

test "the card moves aside when its den is dragged under it" {
  tab = open_playing()
  for _ in 0..8 { tab.scroll_by(canvas, 0.0, -300.0) }
  for key in ["l", "n", "n"] { tab.press(key) }
  drag(tab, :mouse, (480.0, 200.0), (800.0, 300.0), on: canvas)
  wait(1s)
  expect tab.bounding_box(css(".den-card")).x < 100
}

test "in any window, the card is inside it and clear of the buttons" {
  tab = open_playing()
  tab.press("n")
  for width in [320, 568, 800, 801, 1280] {
    for height in [280, 320, 400, 700] {
      tab.resize(width, height)
      wait(400ms)
      card = tab.bounding_box(css(".den-card"))
      expect card.x >= 0 and card.y >= 0 and card.x + card.width <= F64(width)
      expect not tab.bounding_boxes(css(".toolbar > .panel")).any(box => box.overlaps(card))
    }
  }
}

test "wherever a den is in a wide window, its card is on the other side" {
  set_time_limit(3m)
  tab = open_playing()
  for _ in 0..8 { tab.scroll_by(canvas, 0.0, -300.0) }
  tab.press("l")

  // The first den is too near the edge to be dragged both ways.
  for den in 0..9 {
    tab.press("n")
    if den == 0 { continue }
    for (east, is_card_west) in [(150.0, true), (-300.0, false)] {
      drag(tab, :mouse, (480.0, 200.0), (480.0 + east, 200.0), on: canvas)
      wait(400ms)
      expect (tab.bounding_box(css(".den-card")).x < 100) == is_card_west
    }
  }
}
