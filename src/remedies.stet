// Finds the least changes to a road's limits that would clear a trouble spot.
//
// Each search begins with the loosest remedy of its kind, and turns its dials down one at a time.

import ./conflicts { any_conflict }
import ./input { max_depth, max_slope }
import ./ranges { Range }
import ./remedy { Dial, Remedy, RemedyKind }
import ./road { Road }

// A road and its trend, with the surroundings of one of its spots.
data Site { road: read Road, trend: [List<Int>], around: Range }

// Returns the remedies for the spot whose surroundings are `around`.
pub fn find_remedies(road: Road, trend: [List<Int>], around: Range) -> List<Remedy> {
  site = Site { road, trend, around }
  RemedyKind.all.filter_map(kind => site.least_remedy(kind))
}

fn Site.least_remedy(self, kind: RemedyKind) -> Remedy? {
  local = Remedy { kind, first_section: @around.least, last_section: @around.most }
  amounts = try match kind {
    :grinding => @turn_down(Remedy { ..local, grinding: max_depth }, :grinding)
    :slopes => @turn_down(Remedy { ..local, slopes: 2 * max_slope }, :slopes)
  }

  @turn_down(try @turn_down(amounts, :start), :end)
}

// Turns a dial to the lowest setting that clears the surroundings, or returns none if none does.
//
// The surroundings may be the whole road, so settings are tried on just the sections near a
// conflict, and the first that clears those is then checked against the rest.
fn Site.turn_down(self, loosest: Remedy, dial: Dial) -> Remedy? {
  var setting = 0, margin = 0
  while @conflict_left(loosest.turned(dial, setting), @around) is some(conflict) {
    near = Range {
      least: max(conflict.least - margin, @around.least),
      most: min(conflict.most + margin, @around.most),
    }

    setting = try @next_setting(loosest, dial, setting, near)

    // A conflict may only move along a ramp as the dial turns, so each search takes in more.
    margin = min(4 * margin + 8, @road.sections.size)
  }

  loosest.turned(dial, setting)
}

// Returns the lowest setting that clears a run, given one that doesn't.
fn Site.next_setting(self, loosest: Remedy, dial: Dial, failed: Int, run: Range) -> Int? {
  if @conflict_left(loosest, run) is not none { return none }

  var low = failed, high = loosest.setting(dial)
  while high - low > 1 {
    middle = (low + high) / 2
    if @conflict_left(loosest.turned(dial, middle), run) is none {
      high = middle
    } else {
      low = middle
    }
  }

  high
}

// Returns a conflict that a run would still have with a remedy.
fn Site.conflict_left(self, remedy: Remedy, run: Range) -> Range? {
  found = try any_conflict(remedy.rows(@road, @trend, run))
  Range { least: run.least + found.least, most: run.least + found.most }
}
