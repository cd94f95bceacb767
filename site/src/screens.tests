// The page on touch screens, where a swipe on the paper never scrolls.
import test_tabs { BoundingBox, BrowserTab, css, open_blank_tab }
import ./helpers { canvas, rough_link }

with test_tabs

data Phone { tab: BrowserTab, width: F64, height: F64 }

fn open_phone(address: Str, width: Int, height: Int) -> Phone {
  tab = open_blank_tab()
  tab.add_touch_screen()
  tab.resize(width, height)
  tab.set_frame_rate(4)
  tab.visit(address)
  Phone { tab, width: F64(width), height: F64(height) }
}

// A box may be out by a pixel, since scrolling goes by whole ones.
fn Phone.shows(self, box: BoundingBox) -> Bool {
  box.x >= 0.0
    and box.x + box.width <= @width
    and box.y > -1.0
    and box.y + box.height < @height + 1.0
}

fn Phone.shows_paper(self) -> Bool { @shows(@tab.bounding_box(canvas())) }

// Scrolls by up to half the screen, with a finger that comes down well clear of the paper.
fn Phone.swipe(self, is_scrolling_down: Bool) {
  paper = @tab.bounding_box(canvas())
  x = @width * 0.75
  from = [0.6, 0.95, 0.8, 0.2]
      .map(share => @height * (if is_scrolling_down { share } else { 1.0 - share }))
      .first_where(y => not paper.overlaps(BoundingBox {
        x,
        y: y - 24.0,
        width: 1.0,
        height: 48.0,
      }))
    else panic("there's nowhere to swipe")
  to = from + @height * (if is_scrolling_down { -0.5 } else { 0.5 })

  top = @tab.bounding_box(css("html")).y
  @tab.finger_down(css("html"), x, from - top)
  @tab.finger_move(css("html"), x, to.clamp(1.0, @height - 1.0) - top)
  @tab.finger_up()
}

fn Phone.swipe_to(self, target: Str) {
  for _ in 0..12 {
    box = @tab.bounding_box(target)
    if @shows(box) { break }
    @swipe(is_scrolling_down: box.y > 0.0)
  }

  expect @shows(@tab.bounding_box(target))
}

test "on a small phone, a friend's link shows the whole paper, and swipes reach its buttons" {
  set_time_limit(120s)
  (width, height) = each((640, 360), (568, 320), (320, 568))
  phone = open_phone(rough_link, width, height)
  expect phone.shows_paper()
  for button in ["My turn", "Watch again", "Work on this"] { phone.swipe_to(button) }
  expect not phone.tab.overflows_horizontally(css("html, .notice footer"))

  phone.tab.tap("Work on this")
  expect phone.shows_paper()
  for button in ["Try again", "Next sheet", "Copy link"] { phone.swipe_to(button) }
  expect not phone.tab.overflows_horizontally(css("html, .notice footer"))
}
