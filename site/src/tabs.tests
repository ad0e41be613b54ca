// Helpers for the tests that open the page, act on it as a viewer would, and look at its picture.
import shading { Vec2, vec2 }
import test_tabs { BoundingBox, BrowserTab, TestColor, css, open_blank_tab, wait }
import extra/gestures { Motion }
import ./life/ants { Ant }
import ./life/subjects { Subject }
import ./life/tick
import ./life/vine
import ./life/wasps { Wasp }
import ./life/waving { Answer }
import ./life/world { World }
import ./page/camera { Camera }
import ./paint/breeze { Breeze }
import ./paint/scene
import ./rules/haggling { Orders }
import ./rules/terms { AntId, LeafId }

// The usual window has the garden's own shape, with this many pixels to each of its units.
const scale = 6.0

// The GPU is only software here, so the page is given few frames, and fewer still are drawn.
const frames_per_second = 4

// The world is the same on every run. So `twin`, which takes the same steps as the page's own,
// says where each thing should be in the picture. A method that changes the page's world changes
// the twin too. Taps are aimed by `window` and `camera`, so a test that resizes the tab or moves
// its view by hand has to put it back first.
pub data Visit {
  tab: BrowserTab,
  twin: World,
  window: BoundingBox,
  camera: Camera,
  is_touch: Bool,
  is_paused: Bool = false,
  is_fast: Bool = false,
}

// Opens the page. No time has passed, and nothing has been drawn.
pub fn Visit.open(width: Int, height: Int, is_touch: Bool = false) -> Visit {
  tab = open_blank_tab()
  if is_touch { tab.add_touch_screen() }
  tab.add_gpu()
  tab.resize(width, height)
  tab.set_frame_rate(frames_per_second)
  tab.visit("/")
  tab.set_gpu_drawing(false)
  window = BoundingBox { x: 0.0, y: 0.0, width: F64(width), height: F64(height) }
  Visit { tab, twin: World(), window, camera: Camera(window.width, window.height), is_touch }
}

// The usual window, after its first frame.
pub fn Visit.new(is_touch: Bool = false) -> Visit {
  var visit = Visit.open(960, 600, is_touch: is_touch)
  visit.pass(250ms)
  visit
}

// Lets some whole frames pass, and draws none.
pub fn Visit.skip(edit self, time: Duration) {
  wait(time)
  speed = if @is_paused { 0 } else if @is_fast { 3 } else { 1 }
  for _ in 0..time.ms() * tick.per_second / 1000 * speed { @twin.step() }
}

// Lets some whole frames pass, and only draws the last.
pub fn Visit.pass(edit self, time: Duration) {
  @skip(time - 250ms)
  @tab.set_gpu_drawing(true)
  @skip(250ms)
  @tab.set_gpu_drawing(false)
}

// Lets frames pass until the world is as a test needs it. A copy runs ahead to find the moment.
pub fn Visit.pass_until(edit self, is_ready: fn(World) -> Bool) {
  var ahead = copy @twin
  for frames in 1..=60 * frames_per_second {
    for _ in 0..tick.per_second / frames_per_second { ahead.step() }
    if is_ready(ahead) { return @pass(250ms * frames) }
  }

  panic("the moment didn't come within a minute")
}

pub fn Visit.toggle_pause(edit self) {
  @tab.click("Pause")
  @is_paused = not @is_paused
}

pub fn Visit.toggle_speed(edit self) {
  @tab.click("Go faster")
  @is_fast = not @is_fast
}

pub fn Visit.choose(self, tool: Str) {
  if @tab.attribute(tool, "aria-pressed") != "true" { @tab.click(tool) }
}

// Taps this far into a target, with a finger or the mouse. It fails if anything is in the way.
pub fn Visit.tap_on(self, target: Str, x: F64, y: F64) {
  if @is_touch {
    @tab.finger_down(target, x, y)
    @tab.finger_up()
  } else {
    @tab.point_at(target, x, y)
    @tab.pointer_down()
    @tab.pointer_up()
  }
}

pub fn Visit.tap_pixel(self, x: F64, y: F64) { @tap_on(css("canvas"), x, y) }

// Taps a place in the garden.
pub fn Visit.tap(self, at: Vec2) {
  share = @camera.share_at(at).to_f64()
  @tap_pixel(share.x * @window.width, share.y * @window.height)
}

// A phone's opening view leaves out the garden's sides, so this pans to the leaf if it must.
pub fn Visit.tap_leaf(edit self, leaf: LeafId) {
  center = vine.leaves[leaf].center
  while (@camera.share_at(center).x - 0.5).abs() > 0.45 {
    is_left = @camera.share_at(center).x < 0.5
    @tab.press_in(css("canvas"), if is_left { "left" } else { "right" })
    @camera.follow(Motion { x: 0.0, y: 0.0, dx: @window.width * if is_left { 0.1 } else { -0.1 } })
  }

  @tap(center)
}

pub fn press_often(tab: BrowserTab, key: Str, times: Size) {
  for _ in 0..times { tab.press(key) }
}

pub fn Visit.look_at(self, at: Vec2) {
  @choose("Look")
  @tap(at)
}

pub fn Visit.release_wasp(edit self, at: Vec2) {
  @choose("Wasp")
  @tap(at)
  @twin.release_wasp(at)
}

pub fn Visit.spill_sugar(edit self, at: Vec2) {
  @choose("Sugar")
  @tap(at)
  @twin.spill_sugar(at)
}

pub fn Visit.adopt(edit self, leaf: LeafId) {
  @choose("Adopt")
  @tap_leaf(leaf)
  @twin.adopt(leaf)
}

pub fn Visit.order(edit self, orders: Orders) {
  @tab.type("Rate", "{orders.rate}")
  @tab.type("Guards wanted", "{orders.guards}")
  @twin.order(orders)
}

pub fn Visit.let_go(edit self) {
  if @is_touch { @tab.tap("Let go") } else { @tab.click("Let go") }
  @twin.let_go()
}

// Returns the twin's answer.
pub fn Visit.wave(edit self, ant: AntId) -> ignorable Answer {
  @choose("Adopt")
  @tap(@twin.ants[ant].seen_at())
  @twin.wave(ant) else panic("no feeding ward")
}

// The messages that show, from the newest, without their closing buttons.
pub fn Visit.messages(self) -> List<Text> {
  @tab.texts(css(".toast")).map(toast => toast.replace(" ×", ""))
}

pub fn is_inside(box: BoundingBox, width: F64, height: F64) -> Bool {
  box.x >= 0.0 and box.y >= 0.0 and box.x + box.width <= width and box.y + box.height <= height
}

// Where a finger can reach the vine: in the window, and clear of the panels and of any message.
pub data Clearing { camera: Camera, window: BoundingBox, covered: List<BoundingBox> }

pub fn Visit.clearing(self) -> Clearing {
  messages = BoundingBox { ..@window, height: if @window.height < 400.0 { 64.0 } else { 150.0 } }
  Clearing {
    camera: @camera,
    window: @window,
    covered: @tab.bounding_boxes(css(".panel")) + [messages],
  }
}

// The ant farthest left who can be tapped, of those who'd give a wanted answer to a wave.
pub fn Clearing.find_ant(self, world: World, is_wanted: fn(Answer) -> Bool) -> Ant? {
  world.ants.sorted_by(ant => ant.seen_at().x).first_where(ant => {
    share = @camera.share_at(ant.seen_at()).to_f64()
    (x, y) = (share.x * @window.width, share.y * @window.height)
    finger = BoundingBox { x: x - 15.0, y: y - 15.0, width: 30.0, height: 30.0 }
    is_inside(finger, @window.width, @window.height)
      and not @covered.any(box => box.overlaps(finger))
      and scene.subject_at(ant.seen_at(), world) == Subject.ant(ant.id)
      and is_wanted(answer_of(ant, world))
  })
}

// What she'd say to a wave.
pub fn answer_of(ant: Ant, world: World) -> Answer {
  var trial = copy world
  trial.wave(ant.id) else panic("no feeding ward")
}

// The color at a fixed place in the garden, in the usual window.
pub fn Visit.color(self, at: Vec2) -> TestColor {
  @tab.color_at(css("canvas"), F64(at.x) * scale, F64(at.y) * scale)
}

// The color at a place on the vine, wherever the breeze has moved that to.
pub fn Visit.color_on_vine(self, at: Vec2) -> TestColor {
  @color(Breeze.at(@twin.now.time()).sway(at))
}

pub fn is_green(seen: TestColor) -> Bool { seen.g > Int(seen.r) + 25 and seen.g > Int(seen.b) + 25 }

pub fn is_blue(seen: TestColor) -> Bool { seen.b > Int(seen.r) + 60 and seen.b > 170 }

pub fn is_gold(seen: TestColor) -> Bool { seen.r > 220 and seen.g > 150 and seen.b < 130 }

pub fn is_russet(seen: TestColor) -> Bool { seen.r > Int(seen.g) + 40 and seen.g < 150 }

// Whether the wasp's abdomen shows both yellow and black.
pub fn Visit.shows_wasp(self, wasp: Wasp) -> Bool {
  along = List.filled_by(12, k => @color_on_vine(wasp.at - wasp.facing * (1.2 + F32(k) * 0.2)))
  along.any(seen => seen.r > 200 and seen.b < 110) and along.any(seen => seen.g < 90)
}

pub fn is_soil(seen: TestColor) -> Bool { 160 > seen.r > seen.g > seen.b }

pub fn is_pink(seen: TestColor) -> Bool { seen.r > 240 and seen.g < 90 }

// Whether both edges of a leaf have the pink line that marks it as adopted.
pub fn Visit.shows_mark(self, leaf: Int) -> Bool {
  [-1, 1].all(side => {
    across = List.filled_by(8, k => vec2(-3, (7.9 + F32(k) * 0.2) * F32(side)))
    across.map(at => @color_on_vine(vine.leaves[leaf].place(at))).any(is_pink)
  })
}
