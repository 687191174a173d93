// Finds the least changes to a road's limits that would clear a trouble spot.
//
// Each search begins with the loosest remedy of its kind, and turns its dials down one at a time.

import ./conflicts { any_conflict, one_conflict }
import ./input { max_depth, max_layers, max_slope }
import ./ranges { Range }
import ./remedy { Dial, Remedy, RemedyKind }
import ./road { Road }

// A road and its trend, with the surroundings of one of its spots.
data Site { road: read Road, trend: [List<Int>], around: Range }

// Returns the remedies for the spot whose surroundings are `around`.
pub fn find_remedies(road: Road, trend: [List<Int>], around: Range) -> List<Remedy> {
  site = Site { road, trend, around }
  var remedies = List<Remedy>()
  for kind in RemedyKind.all {
    if kind == :grinding_and_slopes and not remedies.is_empty() { break }
    if site.least_remedy(kind) is some(remedy) { remedies.push(remedy) }
  }

  remedies
}

fn Site.least_remedy(self, kind: RemedyKind) -> Remedy? {
  local = Remedy { kind, first_section: @around.least, last_section: @around.most }
  whole = Remedy { kind, first_section: 0, last_section: @road.sections.size - 1 }
  layers = max_layers - @road.layers.max_leveling_layers
  tolerance = max_slope - @road.smoothness.grade_tolerance
  match kind {
    :grinding => @shorten(try @turn_down(Remedy { ..local, grinding: max_depth }, :grinding))
    :slopes => @shorten(try @turn_down(Remedy { ..local, slopes: 2 * max_slope }, :slopes))
    :layers => @turn_down(Remedy { ..whole, layers }, :layers)
    :tolerance => @turn_down(Remedy { ..whole, tolerance }, :tolerance)
    :grinding_and_slopes => {
      both = Remedy { ..local, grinding: max_depth, slopes: 2 * max_slope }
      @shorten(try @turn_down(try @turn_down(both, :slopes), :grinding))
    }
  }
}

// Begins a remedy's run as late as it can, and then ends it as early as it can.
fn Site.shorten(self, remedy: Remedy) -> Remedy? {
  @turn_down(try @turn_down(remedy, :start), :end)
}

// Turns a dial to the lowest setting that clears the surroundings, or returns none if none does.
//
// The surroundings may be the whole road, so settings are tried on just the sections near a
// conflict, and the first that clears those is then checked against the rest.
fn Site.turn_down(self, loosest: Remedy, dial: Dial) -> Remedy? {
  var setting = 0, margin = 0
  while @conflict_left(loosest.turned(dial, setting)) is some(conflict) {
    near = Range {
      least: max(conflict.least - margin, @around.least),
      most: min(conflict.most + margin, @around.most),
    }

    setting = try @next_setting(loosest, dial, setting, near)

    // A conflict may only move along a ramp as the dial turns, so each search takes in more.
    margin = min(4 * margin + 8, @road.sections.size)
  }

  loosest.turned(dial, setting)
}

// Returns the lowest setting that clears a run, given one that doesn't.
fn Site.next_setting(self, loosest: Remedy, dial: Dial, failed: Int, run: Range) -> Int? {
  if not @clears(loosest, run) { return none }

  var low = failed, high = loosest.setting(dial)
  while high - low > 1 {
    middle = (low + high) / 2
    if @clears(loosest.turned(dial, middle), run) { high = middle } else { low = middle }
  }

  // Bisection may have jumped over a setting that clears the run, but only just below `low`.
  for setting in max(failed, low - @sure_step(dial, run)) + 1..low {
    if @clears(loosest.turned(dial, setting), run) { return setting }
  }

  high
}

// Returns how far a dial has to go up, to be sure that no limit in a run gets tighter. Allowances
// are rounded, so a larger tolerance can leave a span less room, unless it adds a whole mm to it.
fn Site.sure_step(self, dial: Dial, run: Range) -> Int {
  var step = 1
  if dial == :tolerance {
    for at in run.least..run.most {
      span = @road.sections[at + 1].station - @road.sections[at].station
      step = max(step, max_slope.ceil_div(span))
    }
  }

  step
}

fn Site.clears(self, remedy: Remedy, run: Range) -> Bool {
  any_conflict(remedy.rows(@road, @trend, run)) is none
}

// Returns a conflict that the surroundings would still have with a remedy.
fn Site.conflict_left(self, remedy: Remedy) -> Range? {
  found = try one_conflict(remedy.rows(@road, @trend, @around))
  Range { least: @around.least + found.least, most: @around.least + found.most }
}
