import random
import ./drawing
import ./exact { Point }
import ./growth
import ./line { Line }
import ./page { Page }
import ./picture
import ./plant { Plant }

pub fn line_through(points: [(Int, Int)]) -> Line { Line(points.map(((x, y)) => Point { x, y })) }

// Tests make their pages from these, as in `Page { ..a4, gap: 2 }`.
pub const small_page = Page { width: 100, height: 140, root: (14, 126), blocked: [] }
pub const a4 = Page { width: 210, height: 297, root: (14, 283), blocked: [] }
pub const a4_with_runners = Page { ..a4, runners: true }
pub const a5 = Page { width: 148, height: 210, root: (14, 196), blocked: [] }
pub const square = Page { width: 90, height: 90, root: (10, 80), blocked: [], border: 4 }

pub const notched = Page {
  ..square,
  blocked: [
    :polygon([(36, 24), (66, 24), (66, 40), (50, 40), (50, 44), (66, 44), (66, 60), (36, 60)]),
  ],
}

// Its curls may be of any size, with the thinnest stems.
pub const finest = Page {
  width: 12,
  height: 12,
  root: (2, 2),
  blocked: [],
  border: 1,
  gap: 0.2,
  stem_width: 0.1,
  smallest_curl: 2,
  largest_curl: 10000,
}

// A page file's text, for the tests that read one. Each part is one or more of its members.
pub fn page_file(parts: [Str]) -> Text { "\{{parts.join(", ")}}" }

// The first curls that a page gets, before any are cut back.
pub fn grown(page: Page, seed: Int = 1) -> Plant {
  var rng = random.new(seed)
  growth.grow(page, edit rng, is_wary: true)
}

pub fn color_picture(layout: Page, seed: Int) -> Text {
  picture.svg(layout, drawing.design(layout, seed), :color, false)
}

// For generated lengths.
pub type Tenths = Int where 1 <= it <= 80
pub type Percent = Int where 0 <= it <= 100

pub fn between(low: F64, high: F64, share: Percent) -> F64 {
  low + (high - low) * F64(share) / 100.0
}
