// Defines the terms of the claims on `estimate`. Only claims use this.

part of resurfacing

// Says that a stretch's depths keep every limit.
spec fn Stretch.keeps_limits(self, road: Road, trend: [List<Int>]) -> Bool {
  :itemized(work) = @outcome else return true
  work.depths.size == @last_section - @first_section + 1
    and keeps_limits(work.depths, @first_section, road, trend)
}

spec fn Stretch.is_well_divided(self, road: Road) -> Bool {
  :itemized(work) = @outcome else return true
  is_well_divided(work.depths, road.layers)
}

// Says that a stretch goes without a quantity just when conflicts affect it, and then lists them.
spec fn Stretch.has_its_conflicts(self, road: Road, trend: [List<Int>]) -> Bool {
  match @outcome {
    :itemized(_) => is_clear(@first_section, @last_section, road, trend)
    :in_conflict(listed) =>
      listed.size > 0 and are_conflicts_of(listed, @first_section, @last_section, road, trend)
  }
}

// Says that no conflict affects sections `from` to `to`.
spec fn is_clear(from: Int, to: Int, road: Road, trend: [List<Int>]) -> Bool {
  opaque
  every first in 0..road.sections.size {
    every last in first..road.sections.size {
      not (is_shortest_conflict(first, last, road, trend) and runs_through(first, last, from, to))
    }
  }
}

// Says that these are all the conflicts that affect sections `from` to `to`, in order.
spec fn are_conflicts_of(
  listed: [Conflict],
  from: Int,
  to: Int,
  road: Road,
  trend: [List<Int>],
) -> Bool {
  opaque
  every at, each in listed {
    0 <= each.first_section <= each.last_section < road.sections.size
      and is_shortest_conflict(each.first_section, each.last_section, road, trend)
      and runs_through(each.first_section, each.last_section, from, to)
      and every earlier in 0..at {
        listed[earlier].first_section < each.first_section
          and listed[earlier].last_section < each.last_section
      }
  }
    and every first in 0..road.sections.size {
      every last in first..road.sections.size {
        if is_shortest_conflict(first, last, road, trend) and runs_through(first, last, from, to) {
          any each in listed { each.first_section == first and each.last_section == last }
        }
      }
    }
}

// Says that sections `first` to `last` lie within `from` to `to`, or have a span in common with
// them.
spec fn runs_through(first: Int, last: Int, from: Int, to: Int) -> Bool {
  (from <= first and last <= to) or max(first, from) < min(last, to)
}

// Says that each run of itemized stretches, between conflicts or the road's ends, has the best
// plan.
spec fn take_the_least(stretches: [Stretch], road: Road, trend: [List<Int>]) -> Bool {
  opaque
  every at in 0..stretches.size {
    every stop in at + 1..=stretches.size {
      if is_itemized_run(stretches, at, stop) {
        are_cut_from_best(stretches[at..stop], road, trend)
      }
    }
  }
}

spec fn is_itemized_run(stretches: [Stretch], at: Int, stop: Int) -> Bool {
  0 <= at < stop <= stretches.size
    and (at == 0 or stretches[at - 1].outcome is :in_conflict(_))
    and (stop == stretches.size or stretches[stop].outcome is :in_conflict(_))
    and every each in at..stop { stretches[each].outcome is :itemized(_) }
}

spec fn are_cut_from_best(run: [Stretch], road: Road, trend: [List<Int>]) -> Bool {
  opaque
  any first in 0..road.sections.size {
    any plan: Plan { is_best_for(plan, first, run, road, trend) }
  }
}

// Says that stretches are cut from the best plan for their sections, and for those on either side
// as far as a conflict.
spec fn is_best_for(
  plan: Plan,
  first: Int,
  run: [Stretch],
  road: Road,
  trend: [List<Int>],
) -> Bool {
  run.size > 0
    and reaches_back(first, run[0].first_section, road, trend)
    and reaches_on(run[run.size - 1].last_section, first + plan.size - 1, road, trend)
    and is_best(plan, first, road, trend)
    and every stretch in run { stretch.is_cut_from(plan, first) }
}

spec fn Stretch.is_cut_from(self, plan: Plan, start: Int) -> Bool {
  :itemized(work) = @outcome else return false
  start <= @first_section <= @last_section < start + plan.size
    and work.depths == plan[@first_section - start..=@last_section - start]
}

// Says that if any plan keeps the whole road's limits, every stretch is itemized, with no more
// asphalt than that plan at any point.
spec fn underbid_every_plan(stretches: [Stretch], road: Road, trend: [List<Int>]) -> Bool {
  opaque
  every rival: Plan {
    if rival.size == road.sections.size and keeps_limits(rival, 0, road, trend) {
      every stretch in stretches { stretch.underbids(rival) }
    }
  }
}

spec fn Stretch.underbids(self, rival: Plan) -> Bool {
  :itemized(work) = @outcome else return false
  0 <= @first_section
    and @first_section + work.depths.size <= rival.size
    and every at, section in work.depths { fills_no_more(section, rival[@first_section + at]) }
}

// Says that going back from section `from`, `first` is as far as one gets before meeting a conflict
// or the road's start.
spec fn reaches_back(first: Int, from: Int, road: Road, trend: [List<Int>]) -> Bool {
  0 <= first <= from
    and (first == 0 or is_in_conflict(first - 1, road, trend))
    and every section in first..from { not is_in_conflict(section, road, trend) }
}

// Says the same of going on from section `to` as far as `last`.
spec fn reaches_on(to: Int, last: Int, road: Road, trend: [List<Int>]) -> Bool {
  to <= last < road.sections.size
    and (last == road.sections.size - 1 or is_in_conflict(last + 1, road, trend))
    and every section in to + 1..=last { not is_in_conflict(section, road, trend) }
}

spec fn is_in_conflict(section: Int, road: Road, trend: [List<Int>]) -> Bool {
  any first in 0..=section {
    any last in section..road.sections.size { is_shortest_conflict(first, last, road, trend) }
  }
}

// Says that a stretch's quantities are those of its own depths, stations and widths.
spec fn Stretch.is_measured(self, road: Road, materials: Materials) -> Bool {
  :itemized(work) = @outcome else return true
  0 <= @first_section <= @last_section < road.sections.size
    and work.quantities.covers(
      road.sections[@first_section..=@last_section],
      work.depths,
      materials,
    )
}

spec fn are_cut_at(stretches: [Stretch], ends: [Int]) -> Bool {
  stretches.size == ends.size - 1 and every at, stretch in stretches {
    stretch.first_section == ends[at] and stretch.last_section == ends[at + 1]
  }
}

// Says that neighboring stretches agree on the section that they share.
spec fn meet_without_steps(stretches: [Stretch]) -> Bool {
  every at in 1..stretches.size {
    if stretches[at - 1].outcome is :itemized(before)
        and stretches[at].outcome is :itemized(after) {
      before.depths.last() == after.depths.first()
    }
  }
}

// Says that traffic meets no lip where it comes onto the job at a tied start, or leaves it at a
// tied end.
spec fn leave_no_lip(stretches: [Stretch], road: Road) -> Bool {
  if stretches.size == 0 or road.sections.size == 0 { return false }
  (not road.is_start_tied or stretches[0].is_flush_at(0, road))
    and (not road.is_end_tied
      or stretches[stretches.size - 1].is_flush_at(road.sections.size - 1, road))
}

// Says that each point of a section is paved, with just as much as is ground off it.
spec fn Stretch.is_flush_at(self, section: Int, road: Road) -> Bool {
  :itemized(work) = @outcome else return true
  edge = work.depths.get(section - @first_section) else return false
  surveyed = road.sections.get(section) else return false
  edge.size == surveyed.points.size and every at, point in surveyed.points {
    edge[at].surface > 0
      and edge[at].fill() == edge[at].grinding
      and edge[at].new_height == point.height
  }
}
