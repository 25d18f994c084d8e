// What tests use to open the page, work it and read it.
import shading { Vec2 }
import test_tabs { BrowserTab, becomes_true, css, open_blank_tab, wait }
import ../rules/ledger { Tally }

pub const canvas = css("canvas")
pub const counts = css(".tally dd")
pub const outlook_line = css(".banner .outlook")

// A point of this is a point of the window, whatever is there.
pub const window = css("body")

// ## Opening the page

// At 960 by 600 the window shows the whole world, at five pixels to each of its units. The world
// runs without a GPU too, which is much quicker, but a notice then covers the middle of the
// picture.
pub fn open_playing(
  width: Int = 960,
  height: Int = 600,
  has_gpu: Bool = false,
  frame_rate: Int = 5,
) -> BrowserTab {
  tab = load(width, height, has_gpu, frame_rate)
  settle()
  tab
}

// Its world is just the one that `World(session.seed)` gives, and the first outlook has come.
pub fn open_paused(
  width: Int = 960,
  height: Int = 600,
  has_gpu: Bool = false,
  frame_rate: Int = 5,
) -> BrowserTab {
  tab = load(width, height, has_gpu, frame_rate)
  tab.press("p")
  settle()
  expect comes_to_say(tab, will_starve(2))
  tab
}

fn load(width: Int, height: Int, has_gpu: Bool, frame_rate: Int) -> BrowserTab {
  tab = open_blank_tab()
  if has_gpu {
    tab.add_gpu()
    tab.set_gpu_drawing(false)
  }

  tab.resize(width, height)
  tab.set_frame_rate(frame_rate)
  tab.visit("/")
  tab
}

// ## Waiting

// The card takes a frame to appear, and the view one to make room, or two if the card changes
// sides.
pub fn settle() { wait(600ms) }

// The GPU is slow in a test, so it only draws just before a test looks.
pub fn paint(tab: BrowserTab, time: Duration = 400ms) {
  tab.set_gpu_drawing(true)
  wait(time)
  tab.set_gpu_drawing(false)
}

// At five frames a second, a day is three frames, and five days are in a hurry.
pub fn play_days(tab: BrowserTab, days: Int) {
  for (pace, turns) in [("Hurry", days / 5), ("Play", days % 5)] {
    tab.click(pace)
    wait(turns * 600ms)
  }

  tab.click("Pause")
  wait(400ms)
}

// ## Pressing

pub type Pointer = mouse | finger

// Pixels across and down from the window's top left corner.
pub type Point = (F64, F64)

// Where a point of the world is in the window.
pub fn locate(tab: BrowserTab, at: Vec2) -> Point {
  [left, top, width, _] = view_of(tab) else panic("a view has four numbers")
  scale = tab.bounding_box(canvas).width / width
  ((F64(at.x) - left) * scale, (F64(at.y) - top) * scale)
}

// With `on: canvas`, this fails if anything is over the picture there.
pub fn tap_at(tab: BrowserTab, pointer: Pointer, at: Point, on: Str = window) {
  put_down(tab, pointer, at, on)
  lift(tab, pointer)
}

pub fn drag(tab: BrowserTab, pointer: Pointer, from: Point, to: Point, on: Str = window) {
  put_down(tab, pointer, from, on)
  match pointer {
    :mouse => tab.point_at(on, to.0, to.1)
    :finger => tab.finger_move(on, to.0, to.1)
  }

  lift(tab, pointer)
}

pub fn put_down(tab: BrowserTab, pointer: Pointer, at: Point, on: Str = window) {
  match pointer {
    :mouse => {
      tab.point_at(on, at.0, at.1)
      tab.pointer_down()
    }
    :finger => tab.finger_down(on, at.0, at.1)
  }
}

pub fn lift(tab: BrowserTab, pointer: Pointer) {
  match pointer {
    :mouse => tab.pointer_up()
    :finger => tab.finger_up()
  }
}

pub fn zoom_right_in(tab: BrowserTab) {
  tab.focus(canvas)
  for _ in 0..9 { tab.press("+") }
}

// ## Reading

// The left, top, width and height of the part of the world that's shown.
pub fn view_of(tab: BrowserTab) -> List<F64> {
  words = tab.attribute(canvas, "data-view") else panic("the canvas has no view")
  words.split(' ').list().filter_map(word => word.to_float())
}

pub fn will_starve(count: Int) -> Text { "Left alone, {count} will starve within a year." }

pub fn comes_to_say(tab: BrowserTab, text: Str) -> Bool {
  becomes_true(3s, () => tab.texts(outlook_line) == [text])
}

// All that a tool can change.
pub fn slope_in(tab: BrowserTab) -> List<Text> {
  tab.texts(css(".tally dd, .snow-slider small, .banner .outlook"))
}

// The five counts, as the page writes them.
pub fn counts_of(tally: Tally) -> List<Text> {
  Tally { growing, carried, stored, eaten, spoiled } = tally
  [growing, carried, stored, eaten, spoiled].map(count => count.with_commas())
}
