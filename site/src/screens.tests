// The page on screens of each size. On a touch screen, a swipe on the paper never scrolls.
import random
import test_tabs { BoundingBox, BrowserTab, css, open_blank_tab, open_tab, wait }
import ./helpers { canvas, rough_link, set_sliders, store_turn, tab_after_rough_turn, text_of }
import ./rules/helpers as rules { flicks_of, repeated }

with test_tabs

data Phone { tab: BrowserTab, width: F64, height: F64 }

fn open_phone(address: Str, width: Int, height: Int) -> Phone {
  tab = open_blank_tab()
  tab.add_touch_screen()
  tab.resize(width, height)
  tab.set_frame_rate(4)
  tab.visit(address)
  Phone { tab, width: F64(width), height: F64(height) }
}

// A box may be out by a pixel, since scrolling goes by whole ones.
fn Phone.shows(self, box: BoundingBox) -> Bool {
  box.x >= 0.0
    and box.x + box.width <= @width
    and box.y > -1.0
    and box.y + box.height < @height + 1.0
}

fn Phone.shows_paper(self) -> Bool { @shows(@tab.bounding_box(canvas())) }

// Scrolls by up to half the screen, with a finger that comes down well clear of the paper.
fn Phone.swipe(self, is_scrolling_down: Bool) {
  paper = @tab.bounding_box(canvas())
  x = @width * 0.75
  from = [0.6, 0.95, 0.8, 0.2]
      .map(share => @height * (if is_scrolling_down { share } else { 1.0 - share }))
      .first_where(y => not paper.overlaps(BoundingBox {
        x,
        y: y - 24.0,
        width: 1.0,
        height: 48.0,
      }))
    else panic("there's nowhere to swipe")
  to = from + @height * (if is_scrolling_down { -0.5 } else { 0.5 })

  surface = css(if @tab.count(css("dialog")) > 0 { "dialog" } else { "html" })
  corner = @tab.bounding_box(surface)
  @tab.finger_down(surface, x - corner.x, from - corner.y)
  @tab.finger_move(surface, x - corner.x, to.clamp(1.0, @height - 1.0) - corner.y)
  @tab.finger_up()
}

fn Phone.swipe_to(self, target: Str) {
  for _ in 0..20 {
    box = @tab.bounding_box(target)
    if @shows(box) { break }
    @swipe(is_scrolling_down: box.y > 0.0)
  }

  expect @shows(@tab.bounding_box(target))
}

test "on a small phone, a friend's link shows the whole paper, and swipes reach its buttons" {
  set_time_limit(120s)
  (width, height) = each((640, 360), (568, 320), (320, 568))
  phone = open_phone(rough_link, width, height)
  expect phone.shows_paper()
  for button in ["My turn", "Watch again", "Work on this"] { phone.swipe_to(button) }
  expect not phone.tab.overflows_horizontally(css("html, .notice footer"))

  phone.tab.tap("Work on this")
  expect phone.shows_paper()
  for button in ["Try again", "Next sheet", "Copy link"] { phone.swipe_to(button) }
  expect not phone.tab.overflows_horizontally(css("html, .notice footer"))
}

// Upright screens: the smallest, two that are nearly square, and two that are drawn at random.
fn screens(seed: Int) -> List<(Int, Int)> {
  var rng = random.new(seed)
  var sizes: List<(Int, Int)> = [(320, 568), (567, 568), (640, 641)]
  for spread in [150, 900] {
    sizes.push((320 + rng.below(spread), 568 + rng.below(spread)))
  }

  sizes
}

const controls = "button, input"

// Swipes to one end of the page, and returns which of the controls were wholly in sight on the way.
fn Phone.swipe_to_end(self, is_scrolling_down: Bool) -> List<Bool> {
  var boxes = @tab.bounding_boxes(css(controls))
  var seen = boxes.map(box => @shows(box))
  loop {
    @swipe(is_scrolling_down)
    before = replace(edit boxes, @tab.bounding_boxes(css(controls)))
    if boxes == before { return seen }
    for i, box in boxes { seen[i] = seen[i] or @shows(box) }

    // Beside the controls, the paper stays in sight.
    expect @width <= @height or @shows_paper()
  }
}

type Scene = playing | watching | finished | reworking

test "on any touch screen, the whole paper shows, and swiping brings every control into sight" {
  set_time_limit(120s)
  (scene, is_upright) = (each(Scene.all), each(true, false))
  var phone = open_phone(rough_link, 320, 568)
  tab = phone.tab
  wait(12s)
  if scene != :watching { tab.click("Work on this") }
  if scene == :playing { tab.click("Undo") }
  if scene == :reworking {
    tab.click("Rework flick 5")
    set_sliders(tab, 15, -110, 58)
    wait(1s)
  }

  for (across, down) in screens(Int(scene)) {
    (width, height) = if is_upright { (across, down) } else { (down, across) }
    tab.resize(width, height)
    (phone.width, phone.height) = (F64(width), F64(height))
    tab.scroll_by(canvas(), 0.0, -5000.0)
    expect phone.shows_paper()
    expect not tab.overflows_horizontally(
      css("html, .toolbar, footer, form, button:not(.row-link)")
    )
    expect not phone.swipe_to_end(true).has(false)
  }
}

test "on a small phone, swipes get past a long list, and to the end of the help" {
  set_time_limit(120s)
  (width, height) = each((568, 320), (320, 568))
  phone = open_phone("/", width, height)
  store_turn(phone.tab, :first, repeated(flicks_of("50.0.5"), 20))
  phone.tab.reload()
  _ = phone.swipe_to_end(true)
  phone.swipe_to("Help")
  phone.tab.tap("Help")
  phone.swipe_to("Back to the needle")
}

test "the widest forecast stays within the gauges on a small screen" {
  phone = open_phone("/", 320, 568)
  phone.tab.click("Work on this: Computer")
  phone.tab.click("Rework flick 7")
  phone.tab.type("Strength", "60")
  wait(1s)
  expect phone.tab.texts(css("#next-turned, #turning, #next-area"))
    == ["→ 206° counterclockwise", "of 180°, counterclockwise", "→ 20,858"]
  for (width, height) in [(320, 568), (568, 320), (641, 360), (667, 375), (769, 360)] {
    phone.tab.resize(width, height)
    expect not phone.tab.overflows_horizontally(css("html, .gauges, .figure"))
  }
}

test "the whole paper is on the screen, and nothing runs off the side" {
  (width, height) = each((340, 640), (667, 375), (820, 1180), (1024, 700), (1920, 1080))
  tab = open_tab("/")
  tab.resize(width, height)
  paper = tab.bounding_box(canvas())
  expect (paper.width - paper.height).abs() < 1.0 and paper.y + paper.height <= F64(height)
  expect not tab.overflows_horizontally(css("html"))
}

test "on a phone, a tap on a row brings back the paper, and the sliders stay still beneath it" {
  tab = tab_after_rough_turn()
  tab.resize(340, 700)
  tab.scroll_by(css("html"), 0.0, 2000.0)
  tab.point_at(css("#flick-list tr[aria-rowindex='6']"), 290.0, 10.0)
  tab.pointer_down()
  tab.pointer_up()
  form = tab.bounding_box(css("form"))
  expect tab.bounding_box(canvas()).y >= -1.0 and form.y + form.height <= 700.0
  set_sliders(tab, 15, -110, 58)
  wait(1s)
  expect text_of(tab, "#advice").ends_with("It would drop 1 flick.")
  expect tab.bounding_box(css("form")) == form and not tab.overflows_horizontally(css("html"))
}
