// What each step of a search costs, and how much each search may spend. Work stands for time, but
// is the same on any machine. About 15 million units take a second.
//
// Every number here decides which vine a page gets. A search stops when its budget is spent, and
// all that follows depends on where it stopped. So keep them as they are, with their rounding and
// the places that charge them, even if a step gets quicker or slower. test/kept.sh pins some pages
// that spend their budgets.
import ./page { Page }

// Looking at one place for a curl.
pub const of_looking = 1

// Trying to reach a free spot from each of these outlets.
pub fn of_joining(outlets: Int) -> Int { outlets }

// Building again what's left of a plant that's been cut back.
pub fn of_replanting(marks: Int) -> Int { 20 * marks }

// Finding a plant's dead ends, on a survey's grid.
pub fn of_surveying(cells: Int) -> Int { cells / 4 }

// Copying the empty page, to start afresh on it.
pub fn of_clearing(cells: Int) -> Int { of_surveying(cells) / 20 }

// Adding some discs to a cover.
pub fn of_covering(swept_cells: Int, discs: Int) -> Int { swept_cells / 4 + discs }

// Finding a route, on the ways' grid.
pub fn of_routing(cells: Int, stations: Int) -> Int { cells / 6 + 60 * stations }

// Finding a blocked errand's route twice: to choose a cut, and again after it.
pub fn of_rerouting(cells: Int, stations: Int) -> Int { 2 * of_routing(cells, stations) }

// Searching for a wave. It sorts many steps, and branches out from its launches and the steps that
// it keeps.
pub fn of_waving(sorted_steps: Int, branchings: Int) -> Int { 8 * sorted_steps + 200 * branchings }

// For cutting curls back, and as much again for starting afresh. Some open room can't be filled by
// any try, and this is enough for over a hundred tries in a narrow margin.
pub const for_pruning = 10_000_000

// For cutting the vine back to let runners through, since some ways can't be got into at all. What
// was spent on strict runners counts toward the lenient ones' budget too.
pub const for_strict_runners = 7e6
pub const for_lenient_runners = 14e6

// How many times those two budgets a page gets. A larger page has more ways to get into, and one
// whose curls were quick has time to spare.
pub fn runner_allowance(page: Page, spent_on_curls: Int) -> F64 {
  spare = max(1.0 - F64(spent_on_curls) / slowest_a4_curls, 0.0)
  a4_pages(page) * (1.0 + 1.4 * spare)
}

const slowest_a4_curls = 14e6

pub fn for_pockets(page: Page) -> F64 { 15e6 * a4_pages(page) }

// How many A4 pages it's as large as, for the size of its runners. It's at least 1.
fn a4_pages(page: Page) -> F64 {
  area = page.width * page.height / max(page.runner_room() / 5.0, 1.0).powi(2)
  max(area / (210.0 * 297.0), 1.0)
}
