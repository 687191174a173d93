// Finds the least changes to a road's limits that would clear a trouble spot.
//
// Each search begins with the loosest remedy of its kind, and turns its dials down one at a time.

part proofs/remedies

import ./accepted { is_accepted_road }
import ./conflicts { is_solvable, one_shortest_conflict }
import ./input { max_depth, max_layers, max_slope }
import ./remedy { Dial, Remedy, RemedyKind }
import ./remedy_rules {
  are_remedies, can_apply, can_clear, clears, clears_each_part, gives_up_less, is_least, is_looser,
  looser_clears, rank, with_remedy, works,
}
import ./road { Road }
import ./runs { Run }
import ./surface { conflicts_match_from }
import ./trend { has_every_height }

// A road and its trend, with one spot and that spot's surroundings.
data Site { road: read Road, trend: [List<Int>], spot: Run, around: Run }

// Returns the remedies for a spot, whose surroundings are `around`.
pub fn find_remedies(road: Road, trend: [List<Int>], spot: Run, around: Run) -> List<Remedy> {
  proved require is_accepted_road(road) and has_every_height(trend, road)
  proved require spot.is_within(around) and around.is_among(road.sections.size)
  claim are_remedies(result, around, road, trend)

  site = Site { road, trend, spot, around }
  var remedies = List<Remedy>()
  for done, kind in RemedyKind.all {
    invariant every at, remedy in remedies {
      works(remedy, around, road, trend)
        and is_least(remedy, around, road, trend)
        and rank(remedy.kind) <= done
        and every earlier in 0..at { rank(remedies[earlier].kind) < rank(remedy.kind) }
    }

    invariant every tried: RemedyKind {
      if rank(tried) <= done {
        can_clear(tried, around, road, trend) == any remedy in remedies { remedy.kind == tried }
      }
    }

    if kind == :grinding_and_slopes and not remedies.is_empty() { break }
    if site.least_remedy(kind) is some(remedy) { remedies.push(remedy) }
  }

  remedies
}

fn Site.least_remedy(self, kind: RemedyKind) -> Remedy? {
  proved require @is_sound()
  claim if result is some(remedy) {
    remedy.kind == kind and works(remedy, @around, @road, @trend)
  }

  claim every other: Remedy {
    if other.kind == kind and works(other, @around, @road, @trend) {
      result is some(remedy) and not gives_up_less(other, remedy)
    }
  }

  local = Remedy { kind, first_section: @around.first_section, last_section: @around.last_section }
  whole = Remedy { kind, first_section: 0, last_section: @road.sections.size - 1 }
  layers = max_layers - @road.layers.max_leveling_layers
  tolerance = max_slope - @road.smoothness.grade_tolerance
  match kind {
    :grinding => @shorten(try @turn_down(Remedy { ..local, grinding: max_depth }, :grinding))
    :slopes => @shorten(try @turn_down(Remedy { ..local, slopes: 2 * max_slope }, :slopes))
    :layers => @turn_down(Remedy { ..whole, layers }, :layers)
    :tolerance => @turn_down(Remedy { ..whole, tolerance }, :tolerance)
    :grinding_and_slopes => {
      both = Remedy { ..local, grinding: max_depth, slopes: 2 * max_slope }
      @shorten(try @turn_down(try @turn_down(both, :slopes), :grinding))
    }
  }
}

// Begins a remedy's run as late as it can, and then ends it as early as it can.
fn Site.shorten(self, remedy: Remedy) -> Remedy? {
  proved require @can_turn(remedy)

  @turn_down(try @turn_down(remedy, :start), :end)
}

// Turns a dial to the lowest setting that clears the surroundings, or returns none if none does.
//
// The surroundings may be the whole road, so settings are tried on just the sections near a
// conflict, and the first that clears those is then checked against the rest.
fn Site.turn_down(self, loosest: Remedy, dial: Dial) -> Remedy? {
  proved require @can_turn(loosest)
  claim match result {
    some(remedy) => 0 <= remedy.setting(dial) <= loosest.setting(dial)
      and remedy == loosest.turned(dial, remedy.setting(dial))
      and clears(remedy, @around, @road, @trend)
    none => not clears(loosest, @around, @road, @trend)
  }

  claim every other: Remedy {
    if clears(other, @around, @road, @trend) and is_looser(loosest, other, @road) {
      result is some(remedy) and remedy.setting(dial) <= setting_for(other, loosest, dial)
    }
  } by {
    looser_clears(loosest, other, @around, @road, @trend)
    if result is some(remedy) {
      needs_no_less(self, other, loosest, dial, remedy.setting(dial))
    }
  }

  var setting = 0, margin = 0
  while @conflict_left(loosest.turned(dial, setting)) is some(conflict) {
    invariant 0 <= setting <= loosest.setting(dial) and margin >= 0

    // A setting is only passed over once it's known to fail, so the first that works is the lowest.
    invariant @fails_between(loosest, dial, 0, setting, @around)

    near = Run {
      first_section: max(conflict.first_section - margin, @around.first_section),
      last_section: min(conflict.last_section + margin, @around.last_section),
    }

    proof clears_each_part(near, conflict, @road, @trend)
    proof clears_each_part(@around, near, @road, @trend)
    setting = try @next_setting(loosest, dial, setting, near)

    // A conflict may only move along a ramp as the dial turns, so each search takes in more.
    margin = min(4 * margin + 8, @road.sections.size)
  }

  loosest.turned(dial, setting)
}

// Returns the next setting that clears a run, after one that doesn't.
fn Site.next_setting(self, loosest: Remedy, dial: Dial, failed: Int, run: Run) -> Int? {
  proved require @can_turn(loosest) and @has(run) and 0 <= failed <= loosest.setting(dial)
  proved require not clears(loosest.turned(dial, failed), run, @road, @trend)
  claim match result {
    some(next) =>
      failed < next <= loosest.setting(dial) and @fails_between(loosest, dial, failed, next, run)
    none => not clears(loosest, run, @road, @trend)
  }

  if not @clears(loosest, run) { return none }

  var low = failed, high = loosest.setting(dial)
  while high - low > 1 {
    invariant failed <= low < high <= loosest.setting(dial)

    // The settings below `low` are ruled out afterward, from the fact that it fails.
    invariant not clears(loosest.turned(dial, low), run, @road, @trend)

    middle = (low + high) / 2
    if @clears(loosest.turned(dial, middle), run) { high = middle } else { low = middle }
  }

  proof lower_settings_fail(self, loosest, dial, low, run)
  high
}

fn Site.clears(self, remedy: Remedy, run: Run) -> Bool {
  proved require @can_turn(remedy) and @has(run)
  claim result == clears(remedy, run, @road, @trend)

  rows = remedy.rows(@road, @trend, run)
  proof conflicts_match_from(
    0,
    rows.size - 1,
    with_remedy(@road, remedy),
    @trend,
    rows,
    run.first_section,
  )
  is_solvable(rows, 0, rows.size - 1)
}

// Returns a conflict that the surroundings would still have with a remedy. It's usually in the spot
// itself, and is much quicker to find there.
fn Site.conflict_left(self, remedy: Remedy) -> Run? {
  proved require @can_turn(remedy)

  @conflict_in(remedy, @spot) else @conflict_in(remedy, @around)
}

fn Site.conflict_in(self, remedy: Remedy, run: Run) -> Run? {
  proved require @can_turn(remedy) and @has(run)
  claim match result {
    some(conflict) => @has(conflict) and not clears(remedy, conflict, @road, @trend)
    none => clears(remedy, run, @road, @trend)
  }

  rows = remedy.rows(@road, @trend, run)
  start = run.first_section
  spec changed = with_remedy(@road, remedy)
  proof conflicts_match_from(0, rows.size - 1, changed, @trend, rows, start)
  found = try one_shortest_conflict(rows)
  proof conflicts_match_from(found.first_section, found.last_section, changed, @trend, rows, start)
  Run(start + found.first_section, start + found.last_section)
}
