// Finds the least changes to a road's limits that would clear a trouble spot.
//
// Each search begins with the loosest remedy of its kind, and turns its dials down one at a time.

import ./accepted { is_accepted_road }
import ./conflicts { any_conflict, conflict_widens, one_conflict }
import ./input { max_depth, max_layers, max_slope }
import ./ranges { Range }
import ./remedy { Dial, Remedy, RemedyKind, fits }
import ./remedy_rules { can_apply, clears, with_remedy, works }
import ./road { Road }
import ./surface { conflicts_match_from }

// A road and its trend, with the surroundings of one of its spots.
data Site { road: read Road, trend: [List<Int>], around: Range }

spec fn Site.is_sound(self) -> Bool {
  is_accepted_road(@road) and fits(@trend, @road) and @has(@around)
}

spec fn Site.has(self, run: Range) -> Bool {
  0 <= @around.least <= run.least <= run.most <= @around.most < @road.sections.size
}

spec fn Site.can_turn(self, remedy: Remedy) -> Bool {
  @is_sound()
    and can_apply(remedy, @road)
    and 0 <= remedy.first_section <= remedy.last_section < @road.sections.size
}

// Returns the remedies for the spot whose surroundings are `around`.
pub fn find_remedies(road: Road, trend: [List<Int>], around: Range) -> List<Remedy> {
  proved require is_accepted_road(road) and fits(trend, road)
  proved require 0 <= around.least <= around.most < road.sections.size
  claim every remedy in result { works(remedy, around, road, trend) }

  site = Site { road, trend, around }
  var remedies = List<Remedy>()
  for kind in RemedyKind.all {
    if kind == :grinding_and_slopes and not remedies.is_empty() { break }
    if site.least_remedy(kind) is some(remedy) { remedies.push(remedy) }
  }

  remedies
}

fn Site.least_remedy(self, kind: RemedyKind) -> Remedy? {
  proved require @is_sound()
  claim if result is some(remedy) {
    remedy.kind == kind and works(remedy, @around, @road, @trend)
  }

  local = Remedy { kind, first_section: @around.least, last_section: @around.most }
  whole = Remedy { kind, first_section: 0, last_section: @road.sections.size - 1 }
  layers = max_layers - @road.layers.max_leveling_layers
  tolerance = max_slope - @road.smoothness.grade_tolerance
  match kind {
    :grinding => @shorten(try @turn_down(Remedy { ..local, grinding: max_depth }, :grinding))
    :slopes => @shorten(try @turn_down(Remedy { ..local, slopes: 2 * max_slope }, :slopes))
    :layers => @turn_down(Remedy { ..whole, layers }, :layers)
    :tolerance => @turn_down(Remedy { ..whole, tolerance }, :tolerance)
    :grinding_and_slopes => {
      both = Remedy { ..local, grinding: max_depth, slopes: 2 * max_slope }
      @shorten(try @turn_down(try @turn_down(both, :slopes), :grinding))
    }
  }
}

// Begins a remedy's run as late as it can, and then ends it as early as it can.
fn Site.shorten(self, remedy: Remedy) -> Remedy? {
  proved require @can_turn(remedy)

  @turn_down(try @turn_down(remedy, :start), :end)
}

// Turns a dial to the lowest setting that clears the surroundings, or returns none if none does.
//
// The surroundings may be the whole road, so settings are tried on just the sections near a
// conflict, and the first that clears those is then checked against the rest.
fn Site.turn_down(self, loosest: Remedy, dial: Dial) -> Remedy? {
  proved require @can_turn(loosest)
  claim if result is some(remedy) {
    0 <= remedy.setting(dial) <= loosest.setting(dial)
      and remedy == loosest.turned(dial, remedy.setting(dial))
      and clears(remedy, @around, @road, @trend)
  }

  var setting = 0, margin = 0
  while @conflict_left(loosest.turned(dial, setting)) is some(conflict) {
    near = Range {
      least: max(conflict.least - margin, @around.least),
      most: min(conflict.most + margin, @around.most),
    }

    setting = try @next_setting(loosest, dial, setting, near)

    // A conflict may only move along a ramp as the dial turns, so each search takes in more.
    margin = min(4 * margin + 8, @road.sections.size)
  }

  loosest.turned(dial, setting)
}

// Returns the lowest setting that clears a run, given one that doesn't.
fn Site.next_setting(self, loosest: Remedy, dial: Dial, failed: Int, run: Range) -> Int? {
  proved require @can_turn(loosest) and @has(run) and 0 <= failed <= loosest.setting(dial)
  claim if result is some(next) { failed <= next <= loosest.setting(dial) }

  if not @clears(loosest, run) { return none }

  var low = failed, high = loosest.setting(dial)
  while high - low > 1 {
    middle = (low + high) / 2
    if @clears(loosest.turned(dial, middle), run) { high = middle } else { low = middle }
  }

  // Bisection may have jumped over a setting that clears the run, but only just below `low`.
  for setting in max(failed, low - @sure_step(dial, run)) + 1..low {
    if @clears(loosest.turned(dial, setting), run) { return setting }
  }

  high
}

// Returns how far a dial has to go up, to be sure that no limit in a run gets tighter. Allowances
// are rounded, so a larger tolerance can leave a span less room, unless it adds a whole mm to it.
fn Site.sure_step(self, dial: Dial, run: Range) -> Int {
  var step = 1
  if dial == :tolerance {
    for at in run.least..run.most {
      span = @road.sections[at + 1].station - @road.sections[at].station
      step = max(step, max_slope.ceil_div(span))
    }
  }

  step
}

fn Site.clears(self, remedy: Remedy, run: Range) -> Bool {
  proved require @can_turn(remedy) and @has(run)
  claim result == clears(remedy, run, @road, @trend)

  rows = remedy.rows(@road, @trend, run)
  proof conflicts_match_from(0, rows.size - 1, with_remedy(@road, remedy), @trend, rows, run.least)
  found = any_conflict(rows) else return true
  proof conflict_widens(rows, found.least, found.most, 0, rows.size - 1)
  false
}

// Returns a conflict that the surroundings would still have with a remedy.
fn Site.conflict_left(self, remedy: Remedy) -> Range? {
  proved require @can_turn(remedy)
  claim match result {
    some(run) => @has(run) and not clears(remedy, run, @road, @trend)
    none => clears(remedy, @around, @road, @trend)
  }

  rows = remedy.rows(@road, @trend, @around)
  spec changed = with_remedy(@road, remedy)
  proof conflicts_match_from(0, rows.size - 1, changed, @trend, rows, @around.least)
  found = try one_conflict(rows)
  proof conflicts_match_from(found.least, found.most, changed, @trend, rows, @around.least)
  Range { least: @around.least + found.least, most: @around.least + found.most }
}
