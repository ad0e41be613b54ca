// These look at where the panels are, in windows of every size.
import shading { Camera2d, Vec2, vec2 }
import test_tabs { BoundingBox, BrowserTab, css, open_blank_tab, wait }
import extra/gestures { Motion }
import ./life/caterpillars { Caterpillar }
import ./life/subjects { Subject }
import ./life/vine
import ./life/waving { Answer }
import ./life/world { World }
import ./page/camera { Camera }
import ./page/wardship
import ./paint/air { Air }
import ./paint/scene
import ./paint/tags { PriceTag }
import ./rules/haggling { Orders }
import ./tabs { Visit }

with test_tabs

// Each layout is at its tightest just above the width where the style sheet changes to the next.
const widths: List<Int> = [
  320, 340, 360, 381, 411, 414, 491, 500, 600, 601, 620, 640, 667, 701, 768, 811, 900, 1020, 1021,
  1100, 1240, 1241, 1920,
]

fn do_overlap(a: BoundingBox, b: BoundingBox) -> Bool {
  a.x < b.x + b.width and b.x < a.x + a.width and a.y < b.y + b.height and b.y < a.y + a.height
}

fn is_inside(box: BoundingBox, width: F64, height: F64) -> Bool {
  box.x >= 0.0 and box.y >= 0.0 and box.x + box.width <= width and box.y + box.height <= height
}

fn faults_at(tab: BrowserTab, width: Int, height: Int) -> List<Text> {
  tab.resize(width, height)
  names = [".title", ".controls", ".news", ".ledger", ".inspector"]
  boxes = names.map(name => tab.bounding_box(css(name)))
  var faults = List<Text>()
  if tab.overflows_horizontally(css(".controls")) { faults.push("the buttons overflow") }
  for k, name in names {
    if not is_inside(boxes[k], F64(width), F64(height)) { faults.push("{name} is cut off") }
    for j, under in names[..k] {
      // A phone has no room for both, so the card takes the ledger's place until it's closed.
      is_meant = name == ".inspector" and under == ".ledger" and boxes[k].width == boxes[j].width
      if do_overlap(boxes[k], boxes[j]) and not is_meant { faults.push("{name} meets {under}") }
    }
  }

  faults.map(fault => "{width}x{height}: {fault}")
}

fn under_attack() -> Visit {
  var visit = Visit()
  for leaf in [0, 1, 2, 3, 4, 5, 7, 9, 10, 12] {
    visit.tap(vine.leaves[leaf].center)
    visit.twin.release_wasp(vine.leaves[leaf].center)
  }

  visit
}

test "every panel is in the window and clear of the others, whatever its size" {
  set_time_limit(12m)
  var visit = under_attack()

  // An unguarded catch makes the longest news, a feeding caterpillar has the tallest card, and the
  // wasp tool has the longest hint.
  visit.pass_until(world => world.chronicle.news?.outcome is some(:taken(0)))
  visit.tab.click("Pause")
  visit.tab.set_gpu_drawing(false)
  feeding = visit.twin.caterpillars.filter(it => it.stage == :feeding and it.at().y < 70)
  var faults = List<Text>()
  for followed in [feeding.min_by(it => it.at().x), feeding.max_by(it => it.at().x)] {
    visit.tab.resize(960, 600)
    visit.tab.click("Look")
    visit.tap((followed else panic("none is feeding")).at())
    visit.tab.click("Wasp")
    expect visit.tab.count(css(".inspector dd")) == 3
    for width in widths {
      for height in [360, 568] { faults.append(faults_at(visit.tab, width, height)) }
    }
  }

  expect faults.join("\n") == ""
}

test "the card of a caterpillar that's hunted, overdue and nervous says so, and still fits" {
  set_time_limit(12m)
  var visit = under_attack()
  visit.pass_until(world => world.caterpillars.any(it => it.is_overdue(world.market)))
  leaf = visit.twin.caterpillars.filter(it => it.is_overdue(visit.twin.market))[0].leaf
  place = vine.leaves[leaf].center
  visit.tab.click("Sugar")
  visit.tap(place)
  visit.twin.spill_sugar(place)
  visit.pass_until(world => world.market.guards(leaf) == 0)
  visit.tab.click("Look")
  visit.tap(visit.twin.caterpillars[leaf].at())
  visit.tab.click("Wasp")
  visit.tap(place)
  visit.pass(250ms)
  visit.tab.click("Pause")
  visit.tab.set_gpu_drawing(false)
  expect visit.tab.texts(css(".inspector p"))
    == ["A wasp! Bidding for more guards. Overdue, so economizing. Too nervous to eat well."]
  expect widths.flat_map(width => faults_at(visit.tab, width, 360)).join("\n") == ""
}

// All of the window that a leaf's tag can draw on, however the breeze blows.
fn room_for_tag(leaf: vine.Leaf, view: Camera2d, width: Int, height: Int) -> BoundingBox {
  tag = PriceTag {
    at: tags.place_on(leaf),
    rate: 6,
    steady: 5,
    on_notice: 0,
    wavering: 0,
    places: 5,
    trend: 1,
  }

  var first = tag.at, last = tag.at
  for tenths in 0..100 {
    quad = tag.quad(Air.new(F64(tenths) / 10.0, view, height))
    reach = quad.across.abs() + quad.down.abs()
    (first, last) = (first.min(quad.center - reach), last.max(quad.center + reach))
  }

  box_between(first, last, view, width)
}

fn box_between(first: Vec2, last: Vec2, view: Camera2d, width: Int) -> BoundingBox {
  scale = F32(width) / view.size.x
  (corner, size) = (((first - view.top_left) * scale).to_f64(), ((last - first) * scale).to_f64())
  BoundingBox { x: corner.x, y: corner.y, width: size.x, height: size.y }
}

fn hidden_tags(tab: BrowserTab, width: Int, height: Int) -> List<Text> {
  panels = [".title", ".controls", ".ledger"].map(name => (name, tab.bounding_box(css(name))))
  var faults = List<Text>()
  for k, leaf in vine.leaves {
    room = room_for_tag(leaf, Camera(F64(width), F64(height)).view(), width, height)
    if not is_inside(room, F64(width), F64(height)) { faults.push("tag {k} is cut off") }
    for (name, box) in panels {
      if do_overlap(room, box) { faults.push("{name} meets tag {k}") }
    }
  }

  faults.map(fault => "{width}x{height}: {fault}")
}

test "the page opens with all thirteen tags in view, in some common windows" {
  set_time_limit(6m)
  tab = open_blank_tab()
  var faults = List<Text>()
  for (width, height) in [(960, 600), (1024, 768), (1280, 720), (1366, 650), (1920, 1080)] {
    tab.resize(width, height)
    tab.visit("/")
    faults.append(hidden_tags(tab, width, height))
  }

  expect faults.join("\n") == ""
}

// A tag draws nothing outside its room, so this holds at any rate and number of guards. The heights
// are just above round numbers, where the style sheet would change to a roomier layout.
test "no panel covers a tag in any window from 960x600 up, and from 4:3 to 21:9" {
  set_time_limit(12m)
  tab = open_blank_tab()
  tab.visit("/")
  var faults = List<Text>()
  for height in [600] + List.filled_by(20, k => 601 + k * 20) + [1200, 1440, 2160] {
    for (across, down) in [(4, 3), (3, 2), (16, 10), (16, 9), (21, 9)] {
      width = max(height * across / down, 960)
      tab.resize(width, height)
      faults.append(hidden_tags(tab, width, height))
    }
  }

  expect faults.join("\n") == ""
}

// All of the window that the longest caterpillar can roam over, with its girth and the breeze.
fn room_for_ward(leaf: Int, view: Camera2d, width: Int) -> BoundingBox {
  var first = vine.leaves[leaf].center, last = vine.leaves[leaf].center
  for seconds in 0..400 {
    ward = Caterpillar { leaf, number: leaf, temper: :wary, roamed: F32(seconds) }
    half = (ward.facing() * 5.75).abs() + vec2(2, 2)
    (first, last) = (first.min(ward.at() - half), last.max(ward.at() + half))
  }

  box_between(first, last, view, width)
}

// Taps a leaf. A phone's opening view leaves out the garden's sides, so this pans there if it must.
fn tap_leaf(tab: BrowserTab, edit camera: Camera, leaf: Int, width: Int, height: Int) {
  center = vine.leaves[leaf].center
  while (camera.share_at(center).x - 0.5).abs() > 0.45 {
    is_left = camera.share_at(center).x < 0.5
    tab.press_in(css("canvas"), if is_left { "left" } else { "right" })
    camera.follow(Motion { x: 0.0, y: 0.0, dx: F64(width) * if is_left { 0.1 } else { -0.1 } })
  }

  share = camera.share_at(center).to_f64()
  tab.point_at(css("canvas"), share.x * F64(width), share.y * F64(height))
  tab.pointer_down()
  tab.pointer_up()
}

// Adopts each leaf in turn, and then looks at its ward too.
fn faults_of_wards(
  tab: BrowserTab,
  width: Int,
  height: Int,
  may_scroll: Bool = false,
) -> List<Text> {
  tabs.open_paused(tab, width, height)
  var camera = Camera(F64(width), F64(height)), faults = List<Text>()
  for leaf, blade in vine.leaves {
    for tool in ["a", "l"] {
      tab.press(tool)
      tap_leaf(tab, edit camera, leaf, width, height)
      (panel, last) = (tab.bounding_box(css(".ward")), tab.bounding_box("Guards wanted"))
      names = [".title", ".controls", if tool == "a" { ".ledger" } else { ".inspector" }]
      others = names.map(name => (name, tab.bounding_box(css(name)))) + [
        ("its ward", room_for_ward(leaf, camera.view(), width)),
        ("its tag", room_for_tag(blade, camera.view(), width, height)),
      ]
      is_whole = may_scroll or last.y + last.height <= panel.y + panel.height
      if not is_inside(panel, F64(width), F64(height))
          or not is_whole
          or tab.overflows_horizontally(css(".ward")) {
        faults.push("panel {leaf} is cut off")
      }

      for (name, box) in others {
        if do_overlap(panel, box) { faults.push("panel {leaf} meets {name}") }
      }
    }

    tab.click("Stop following")
    tab.click("Let go")
  }

  faults.map(fault => "{width}x{height}: {fault}")
}

test "each leaf's panel is whole, and clear of its ward, its tag and the other panels" {
  set_time_limit(12m)
  (width, height) = each((390, 800), (960, 600), (1920, 1080), (667, 375), (601, 1200))
  expect faults_of_wards(open_blank_tab(), width, height).join("\n") == ""
}

test "the same holds on a touch screen, and a small phone scrolls the panel to keep it so" {
  set_time_limit(12m)
  (width, height) = each((390, 800), (960, 600), (320, 568))
  tab = open_blank_tab()
  tab.add_touch_screen()
  expect faults_of_wards(tab, width, height, may_scroll: height < 600).join("\n") == ""
}

test "the four tools fit a touch screen's toolbar, and leave room for the ledger" {
  set_time_limit(3m)
  tab = open_blank_tab()
  tab.add_touch_screen()
  tab.visit("/")
  var faults = List<Int>()
  for width in widths {
    tab.resize(width, 568)
    if tab.overflows_horizontally(css(".controls"))
        or do_overlap(tab.bounding_box(css(".controls")), tab.bounding_box(css(".ledger"))) {
      faults.push(width)
    }
  }

  expect faults == []
}

test "on a small phone that's on its side, the ward's panel takes the ledger's place" {
  set_time_limit(3m)
  tab = open_blank_tab()
  tab.add_touch_screen()
  tabs.open_paused(tab, 568, 320)
  tab.press("a")
  var camera = Camera(568.0, 320.0)
  for leaf in [3, 5] {
    tap_leaf(tab, edit camera, leaf, 568, 320)
    (panel, tag) =
      (tab.bounding_box(css(".ward")), room_for_tag(vine.leaves[leaf], camera.view(), 568, 320))
    expect not do_overlap(panel, tag) and not do_overlap(panel, tab.bounding_box(css(".controls")))
    expect not tab.is_visible(css(".ledger"))
    tab.click("Let go")
    expect tab.is_visible(css(".ledger"))
  }
}

// Opens the page on a touch screen, lets some time pass, and pauses with Adopt in hand.
fn open_to_adopt(width: Int, height: Int, after: Duration) -> BrowserTab {
  tab = open_blank_tab()
  tab.add_touch_screen()
  tabs.open_paused(tab, width, height)
  tab.click("Pause")
  wait(after)
  tab.click("Pause")
  tab.click("Adopt")
  tab
}

// The step fails if anything else is in the way.
fn touch(tab: BrowserTab, target: Str, x: F64, y: F64) {
  tab.finger_down(target, x, y)
  tab.finger_up()
}

fn touch_right_end(tab: BrowserTab, slider: Str) {
  box = tab.bounding_box(slider)
  touch(tab, slider, box.width - 4.0, box.height / 2.0)
}

test "on a phone, more guards can be ordered straight after three waves are refused" {
  set_time_limit(3m)
  tab = open_to_adopt(390, 800, 250ms)
  for (x, y) in [(290.0, 530.0), (105.0, 461.0), (197.0, 472.0), (180.0, 613.0)] {
    touch(tab, css("canvas"), x, y)
  }

  // The first was about Ant 1, and the newest is about Ant 37.
  expect tab.texts(css(".toast")) == [37, 43, 1].map(
    ant => "Ant {ant} isn't needed. Your ward has all the guards that it wants. ×"
  )
  (list, oldest) = (tab.bounding_box(css(".toasts")), tab.bounding_boxes(css(".toast"))[2])
  expect oldest.y + oldest.height <= list.y + list.height
  touch_right_end(tab, "Guards wanted")
  expect tab.value("Guards wanted") == "5"
}

// No message may meet the ward's panel or the toolbar, and the newest has to be whole.
fn faults_of_messages(tab: BrowserTab, newest: Str, width: Int, height: Int) -> List<Text> {
  var faults = List<Text>()
  boxes = tab.bounding_boxes(css(".toasts, .toast"))
  for name in [".ward", ".controls"] {
    panel = tab.bounding_box(css(name))
    if boxes.any(box => do_overlap(box, panel)) { faults.push("a message meets {name}") }
  }

  // The list comes first, and cuts off whatever doesn't fit. The newest is at its top.
  if tab.texts(css(".toast"))[0] != "{newest} ×"
      or boxes[1].y + boxes[1].height > boxes[0].y + boxes[0].height
      or not boxes.all(box => is_inside(box, F64(width), F64(height)))
      or tab.overflows_horizontally(css(".toasts, .toast")) {
    faults.push("the newest message is cut off")
  }

  faults.map(fault => "{width}x{height}: {fault}")
}

// Waves some number of times to an ant who's in the open and gives a wanted answer, and returns the
// message that she brings. The taps keep clear of the top of the window, where that may show.
fn wave_often(
  tab: BrowserTab,
  twin: World,
  camera: Camera,
  times: Size,
  is_wanted: fn(Answer) -> Bool,
) -> Text {
  canvas = tab.bounding_box(css("canvas"))
  panels = tab.bounding_boxes(css(".panel"))
  under_messages = if canvas.height < 400.0 { 64.0 } else { 150.0 }
  for ant in twin.ants {
    var trial = copy twin
    answer = trial.wave(ant.id) else panic("no feeding ward")
    share = camera.share_at(ant.seen_at()).to_f64()
    (x, y) = (share.x * canvas.width, share.y * canvas.height)
    finger = BoundingBox { x: x - 15.0, y: y - 15.0, width: 30.0, height: 30.0 }
    if is_wanted(answer)
        and scene.subject_at(ant.seen_at(), twin) == Subject.ant(ant.id)
        and is_inside(finger, canvas.width, canvas.height)
        and finger.y > under_messages
        and not panels.any(panel => do_overlap(panel, finger)) {
      for _ in 0..times { touch(tab, css("canvas"), x, y) }
      return wardship.excuse(ant.id, answer) else panic("no message")
    }
  }

  panic("no such ant is in the open")
}

// Every leaf has a feeding caterpillar by then.
fn after_two_seconds() -> World {
  var world = World()
  for _ in 0..120 { world.step() }

  world
}

test "after ten refused waves, each leaf's sliders and its Let go are clear and take a touch" {
  set_time_limit(12m)
  (width, height) = each((390, 800), (320, 568), (667, 375), (844, 390), (960, 600))
  (tab, start) = (open_to_adopt(width, height, 2s), after_two_seconds())
  var camera = Camera(F64(width), F64(height))
  for leaf in 0..vine.leaves.size {
    var twin = copy start
    twin.adopt(leaf)
    tap_leaf(tab, edit camera, leaf, width, height)
    newest = wave_often(tab, twin, camera, 10, answer => answer is :refused(_))
    expect faults_of_messages(tab, newest, width, height) == []
    for slider in ["Rate", "Guards wanted"] { touch_right_end(tab, slider) }
    expect tab.texts(css(".orders b")) == ["6", "5"]
    tab.tap("Let go")
    expect tab.count(css(".ward")) == 0
  }
}

// A guard's message is the longest. Leaf 7 is high on the left, and leaf 8 low on the right.
test "the longest messages keep off the ward's panel and the toolbar, whatever the window's size" {
  set_time_limit(12m)
  leaf = each(7, 8)
  tab = open_to_adopt(960, 600, 2s)
  var camera = Camera(960.0, 600.0), twin = after_two_seconds(), faults = List<Text>()
  twin.adopt(leaf)
  twin.order(Orders { rate: 3, guards: 5 })
  for _ in 0..60 { twin.step() }
  tap_leaf(tab, edit camera, leaf, 960, 600)
  tab.type("Rate", "3")
  tab.type("Guards wanted", "5")
  tab.click("Pause")
  wait(1s)
  tab.click("Pause")
  newest = wave_often(tab, twin, camera, 3, answer => answer == :on_guard)

  // On a phone, Look's card pushes the panel up as far as it ever goes.
  if each(false, true) {
    tab.click("Look")
    tap_leaf(tab, edit camera, leaf, 960, 600)
    expect tab.is_visible(css(".inspector"))
  }

  for width in [320, 390, 568, 600, 601, 844, 1241, 1920] {
    for height in [320, 568, 600, 1080] {
      tab.resize(width, height)
      faults.append(faults_of_messages(tab, newest, width, height))
    }
  }

  expect faults.join("\n") == ""
}
