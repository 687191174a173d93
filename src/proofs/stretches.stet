// Carries what's proved of the conflicts and of a fit over to the stretches that the caller gets.

part of resurfacing

proof fn conflicts_carry_over(conflicts: [Conflict], road: Road, trend: [List<Int>], rows: [Row]) {
  require restates(rows, road, trend) and are_shortest(conflicts, rows, 0, rows.size)
  require misses_none(conflicts, rows, 0, rows.size, rows.size, rows.size)
  claim are_conflicts_of(conflicts, 0, road.sections.size - 1, road, trend)

  prove every at, each in conflicts {
    every earlier in 0..at { conflicts[earlier].last_section < each.last_section }
  } by {
    outer = conflicts[earlier]
    never_nest(rows, each.first_section, each.last_section, outer.first_section, outer.last_section)
  }

  prove every each in conflicts {
    is_shortest_conflict(each.first_section, each.last_section, road, trend)
  } by {
    shortest_conflicts_match(each.first_section, each.last_section, road, trend, rows)
  }
}

proof fn filter_finds_all(
  conflicts: [Conflict],
  from: Int,
  to: Int,
  road: Road,
  trend: [List<Int>],
) {
  require 0 <= from < to < road.sections.size
  require are_conflicts_of(conflicts, 0, road.sections.size - 1, road, trend)
  claim are_conflicts_of(
    conflicts.filter(conflict => conflict.affects(from, to)),
    from,
    to,
    road,
    trend,
  )
}

// The stretches `stretch..next_in_conflict` have no conflict, and those on either side of them do.
proof fn stops_at_conflicts(
  reach: Run,
  conflicts: [List<Conflict>],
  ends: [Int],
  stretch: Int,
  next_in_conflict: Int,
  road: Road,
  trend: [List<Int>],
) {
  spec first = reach.first_section
  spec last = reach.last_section

  require 0 <= stretch < next_in_conflict <= conflicts.size and ends.size == conflicts.size + 1
  require ends[0] == 0 and ends[conflicts.size] == road.sections.size - 1
  require are_ends(ends, road.sections.size)
    and is_clear(ends[stretch], ends[next_in_conflict], road, trend)
  require every each in 0..conflicts.size {
    are_conflicts_of(conflicts[each], ends[each], ends[each + 1], road, trend)
  }

  require if stretch == 0 {
    first == 0
  } else {
    conflicts[stretch - 1].last() is some(behind)
      and first == min(ends[stretch], behind.last_section + 1)
  }

  require if next_in_conflict == conflicts.size {
    last == road.sections.size - 1
  } else {
    conflicts[next_in_conflict].first() is some(ahead)
      and last == max(ends[next_in_conflict], ahead.first_section - 1)
  }

  claim reaches_back(first, ends[stretch], road, trend)
    and reaches_on(ends[next_in_conflict], last, road, trend)

  (from, to) = (ends[stretch], ends[next_in_conflict])

  // Each side is argued from its own neighbor's conflicts.
  if stretch > 0 {
    stops_at_last_conflict(conflicts[stretch - 1], ends[stretch - 1], first, from, to, road, trend)
  }

  if next_in_conflict < conflicts.size {
    stops_at_first_conflict(
      conflicts[next_in_conflict],
      from,
      to,
      last,
      ends[next_in_conflict + 1],
      road,
      trend,
    )
  }
}

// `listed` is the conflicts of the stretch that runs from `before` to `from`.
proof fn stops_at_last_conflict(
  listed: [Conflict],
  before: Int,
  first: Int,
  from: Int,
  to: Int,
  road: Road,
  trend: [List<Int>],
) {
  require 0 <= before < from < to and is_clear(from, to, road, trend)
  require listed.size > 0 and are_conflicts_of(listed, before, from, road, trend)
  require first == min(from, listed[listed.size - 1].last_section + 1)
  claim reaches_back(first, from, road, trend)
}

// `listed` is the conflicts of the stretch that runs from `to` to `after`.
proof fn stops_at_first_conflict(
  listed: [Conflict],
  from: Int,
  to: Int,
  last: Int,
  after: Int,
  road: Road,
  trend: [List<Int>],
) {
  require from < to < after < road.sections.size and is_clear(from, to, road, trend)
  require listed.size > 0 and are_conflicts_of(listed, to, after, road, trend)
  require last == max(to, listed[0].first_section - 1)
  claim reaches_on(to, last, road, trend)
}

proof fn reach_is_possible(
  first: Int,
  from: Int,
  to: Int,
  last: Int,
  road: Road,
  trend: [List<Int>],
  rows: [Row],
) {
  require restates(rows, road, trend) and from < to and is_clear(from, to, road, trend)
  require reaches_back(first, from, road, trend) and reaches_on(to, last, road, trend)
  claim not is_impossible(first, last, road, trend)

  // The reach holds no shortest conflict, and any impossible run would hold one.
  prove every start in first..=last {
    every end in start..=last { not is_shortest(rows, start, end) }
  }

  conflicts_match(first, last, road, trend, rows)
  if is_impossible(first, last, road, trend) { holds_a_shortest(rows, first, last) }
}

proof fn least_underbids(
  stretches: [Stretch],
  ends: [Int],
  road: Road,
  trend: [List<Int>],
  rows: [Row],
) {
  require restates(rows, road, trend) and are_cut_at(stretches, ends)
  require ends.size >= 2 and ends[0] == 0 and ends[ends.size - 1] == road.sections.size - 1
  require take_the_least(stretches, road, trend)
  require every stretch in stretches { stretch.has_its_conflicts(road, trend) }
  claim underbid_every_plan(stretches, road, trend)

  last = road.sections.size - 1
  if is_impossible(0, last, road, trend) { return }

  prove every start in 0..=last {
    every end in start..=last { not is_shortest_conflict(start, end, road, trend) }
  } by {
    conflicts_match(start, end, road, trend, rows)
    conflict_widens(rows, start, end, 0, last)
    conflicts_match(0, last, road, trend, rows)
  }

  prove every stretch in stretches { stretch.outcome is :itemized(_) }
  prove is_itemized_run(stretches, 0, stretches.size)
  prove are_cut_from_best(stretches[0..stretches.size], road, trend)
  prove are_cut_from_best(stretches, road, trend)
}
