// A change of pen keeps the vine and the rules. The widths themselves are tested in main.tests.
import ./helpers { color_picture, small_page }
import ./page { LeafKind, Page }
import ./random_page
import ./rules { check_page, check_refusal }
import ./sheet

type PenHundredths = Int where 10 <= it <= 200

// The color picture's paths and their colors.
fn vine_on(layout: Page, seed: Int) -> List<Text> {
  color = color_picture(layout, seed)
  sheet.attributes_in(color, "d") + sheet.attributes_in(color, "fill")
}

test "a change of pen keeps the vine, and the rules hold with any pen" (
  pen: PenHundredths,
  has_runners: Bool,
  seed: u32,
) {
  set_time_limit(120s)
  plain = random_page.of_either_kind(seed, has_runners)
  inked = Page { ..plain, pen_width: F64(pen) / 100.0 }
  _ = check_page(inked, seed) catch reason {
    check_refusal(inked, reason)
    return
  }

  expect vine_on(inked, seed) == vine_on(plain, seed)
}

// The pen's line is allowed for where a stalk leaves the tight end of a spiral.
test "a change of pen keeps the leaves in bare spirals" {
  plain = Page {
    ..small_page,
    blocked: [:rect(40, 0, 70, 140)],
    flowers: [],
    leaves: [LeafKind { shape: "laurel" }],
    leaf_length: 6,
    gap: 0.3,
  }

  expect vine_on(Page { ..plain, pen_width: each(0.1, 0.2, 0.5, 2.0) }, 1) == vine_on(plain, 1)
}

test "the widest pen stays on the page, out of the text and off the leaves, however small a gap" {
  inked = Page { ..small_page, blocked: [:rect(32, 30, 70, 76)], pen_width: 2.0 }
  layout = each(
    Page { ..inked, border: 0.1, gap: 3 },
    Page { ..inked, text_gap: 0.1, gap: 3 },
    Page { ..inked, gap: 0.1 },
    Page { ..inked, gap: 0.8 },
  )
  expect check_page(layout, 1).leaves.size > 3
}
