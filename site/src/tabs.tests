// Helpers for the tests that open the page and look at its picture.
import shading { Camera2d, Vec2, vec2 }
import test_tabs { BrowserTab, TestColor, css, open_blank_tab, wait }
import ./life/tick
import ./life/vine
import ./life/wasps { Wasp }
import ./life/world { World }
import ./paint/air { Air }

// The window has the garden's own shape, with this many pixels to each of its units.
pub const scale = 6.0

// The GPU is only software here, so the page is given few frames.
const frames_per_second = 4

// The world is the same on every run. So `twin`, which takes the same steps as the page's own,
// says where each thing should be in the picture.
pub data Visit { tab: BrowserTab, twin: World, is_touch: Bool }

pub fn Visit.new(is_touch: Bool = false) -> Visit {
  tab = open_blank_tab()
  if is_touch { tab.add_touch_screen() }
  tab.add_gpu()
  tab.resize(960, 600)
  tab.set_frame_rate(frames_per_second)
  tab.visit("/")

  var visit = Visit { tab, twin: World(), is_touch }
  visit.pass(250ms)
  visit
}

// Opens the page on a world that stands as it began, and draws nothing.
pub fn open_paused(tab: BrowserTab, width: Int, height: Int) {
  tab.add_gpu()
  tab.resize(width, height)
  tab.set_frame_rate(frames_per_second)
  tab.visit("/")
  tab.set_gpu_drawing(false)
  tab.click("Pause")
}

// Lets some whole frames pass, and only draws the last.
pub fn Visit.pass(edit self, time: Duration) {
  @tab.set_gpu_drawing(false)
  wait(time - 250ms)
  @tab.set_gpu_drawing(true)
  wait(250ms)
  for _ in 0..time.ms() * tick.per_second / 1000 { @twin.step() }
}

// Lets frames pass until the world is as a test needs it. A copy runs ahead to find the moment.
pub fn Visit.pass_until(edit self, is_ready: fn(World) -> Bool) {
  var ahead = copy @twin
  for frames in 1..=60 * frames_per_second {
    for _ in 0..tick.per_second / frames_per_second { ahead.step() }
    if is_ready(ahead) { return @pass(250ms * frames) }
  }

  panic("the moment didn't come within a minute")
}

pub fn Visit.tap(self, at: Vec2) {
  (x, y) = (F64(at.x) * scale, F64(at.y) * scale)
  if @is_touch {
    @tab.finger_down(css("canvas"), x, y)
    @tab.finger_up()
  } else {
    @tab.point_at(css("canvas"), x, y)
    @tab.pointer_down()
    @tab.pointer_up()
  }
}

// The color at a fixed place in the garden.
pub fn Visit.color(self, at: Vec2) -> TestColor {
  @tab.color_at(css("canvas"), F64(at.x) * scale, F64(at.y) * scale)
}

// The color at a place on the vine, wherever the breeze has moved that to.
pub fn Visit.color_on_vine(self, at: Vec2) -> TestColor {
  whole = Camera2d { top_left: Vec2.zero(), size: vine.garden_size }
  @color(Air.new(@twin.now.time(), whole, 600).sway(at))
}

pub fn is_green(seen: TestColor) -> Bool { seen.g > Int(seen.r) + 25 and seen.g > Int(seen.b) + 25 }

pub fn is_blue(seen: TestColor) -> Bool { seen.b > Int(seen.r) + 60 and seen.b > 170 }

pub fn is_gold(seen: TestColor) -> Bool { seen.r > 220 and seen.g > 150 and seen.b < 130 }

pub fn is_russet(seen: TestColor) -> Bool { seen.r > Int(seen.g) + 40 and seen.g < 150 }

// Whether the wasp's abdomen shows both yellow and black.
pub fn Visit.shows_wasp(self, wasp: Wasp) -> Bool {
  along = List.filled_by(12, k => @color_on_vine(wasp.at - wasp.facing * (1.2 + F32(k) * 0.2)))
  along.any(seen => seen.r > 200 and seen.b < 110) and along.any(seen => seen.g < 90)
}

pub fn is_soil(seen: TestColor) -> Bool { 160 > seen.r > seen.g > seen.b }

pub fn is_pink(seen: TestColor) -> Bool { seen.r > 240 and seen.g < 90 }

// Whether both edges of a leaf have the pink line that marks it as adopted.
pub fn Visit.shows_mark(self, leaf: Int) -> Bool {
  [-1, 1].all(side => {
    across = List.filled_by(8, k => vec2(-3, (7.9 + F32(k) * 0.2) * F32(side)))
    across.map(at => @color_on_vine(vine.leaves[leaf].place(at))).any(is_pink)
  })
}
