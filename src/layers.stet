// Turns a change of height at one point into grinding and layers that can be compacted.

import ./ranges { Ladder, Range }

// The compacted thickness that each kind of layer may have, in mm. Every point gets one surface
// layer, on top of as many leveling layers as it needs.
pub data LayerLimits { surface: Range, leveling: Range, max_leveling_layers: Int }

// The work at one surveyed point, in mm.
pub data Treatment {
  grinding: Int,
  // The leveling layers, from the bottom up.
  leveling: List<Int>,
  surface: Int,
  new_height: Int,
}

pub spec fn LayerLimits.is_sound(self) -> Bool {
  1 <= @surface.least <= @surface.most
    and 1 <= @leveling.least <= @leveling.most
    and 0 <= @max_leveling_layers <= 1 << 48  // A list has room for that many.
}

pub spec fn Treatment.fill(self) -> Int { @leveling.sum() + @surface }

// Says that a treatment's depths add up, and that each is within its limits.
pub spec fn Treatment.is_buildable(
  self,
  old_height: Int,
  grinding: Range,
  limits: LayerLimits,
) -> Bool {
  old_height - @grinding + @fill() == @new_height
    and grinding.has(@grinding)
    and limits.surface.has(@surface)
    and @leveling.size <= limits.max_leveling_layers
    and every layer in @leveling { limits.leveling.has(layer) }
}

// Says that a fill is in the fewest layers that can hold it, that the surface layer is then as thin
// as it can be, and that the leveling layers are even.
pub spec fn Treatment.is_well_divided(self, limits: LayerLimits) -> Bool {
  opaque
  count = @leveling.size
  (count == 0 or @fill() > limits.surface.most + (count - 1) * limits.leveling.most)
    and (@surface == limits.surface.least or @leveling.sum() == count * limits.leveling.most)
    and is_even(@leveling)
}

// Says that layers differ by at most 1 mm, with the thicker ones first.
spec fn is_even(layers: [Int]) -> Bool {
  every at, layer in layers {
    every lower in 0..at { layer <= layers[lower] <= layer + 1 }
  }
}

// Says that some grinding and some count of layers can raise a point by `lift`.
pub spec fn LayerLimits.can_lift(self, lift: Int, grinding: Range) -> Bool {
  any count in 0..=@max_leveling_layers { @can_lift_with(count, lift, grinding) }
}

pub spec fn LayerLimits.can_lift_with(self, count: Int, lift: Int, grinding: Range) -> Bool {
  @surface.least + count * @leveling.least - grinding.most <= lift
    and lift <= @surface.most + count * @leveling.most - grinding.least
}

// `can_lift` leaves out nothing that could be built, and `treat` builds all that it allows.
pub proof fn can_lift_is_complete(
  work: Treatment,
  old_height: Int,
  grinding: Range,
  limits: LayerLimits,
) {
  require work.is_buildable(old_height, grinding, limits)
  claim limits.can_lift(work.new_height - old_height, grinding)

  prove limits.can_lift_with(work.leveling.size, work.new_height - old_height, grinding)
}

// Returns some way to reach a height, for proofs that one exists. `treat` can't serve, since it
// isn't known to return.
pub spec fn some_treatment(
  old_height: Int,
  new_height: Int,
  grinding: Range,
  limits: LayerLimits,
) -> Treatment {
  opaque

  require limits.is_sound() and grinding.least <= grinding.most
  require limits.can_lift(new_height - old_height, grinding)
  claim result.new_height == new_height and result.is_buildable(old_height, grinding, limits)

  count = range_list(0, limits.max_leveling_layers + 1)
      .first_where(each => limits.can_lift_with(each, new_height - old_height, grinding))
    else never
  fill = max(
    limits.surface.least + count * limits.leveling.least,
    new_height - old_height + grinding.least,
  )
  surface = max(limits.surface.least, fill - count * limits.leveling.most)
  leveling = some_stack(fill - surface, count, limits.leveling)
  Treatment { grinding: old_height + fill - new_height, leveling, surface, new_height }
}

spec fn some_stack(depth: Int, count: Int, thickness: Range) -> List<Int> {
  require count >= 0 and count * thickness.least <= depth <= count * thickness.most
  claim result.size == count and result.sum() == depth
  claim every layer in result { thickness.has(layer) }

  if count == 0 { return [] }
  top = max(thickness.least, depth - (count - 1) * thickness.most)
  some_stack(depth - top, count - 1, thickness) + [top]
}

proof fn stack_is_bounded(layers: [Int], thickness: Range) {
  require every layer in layers { thickness.has(layer) }
  claim layers.size * thickness.least <= layers.sum() <= layers.size * thickness.most
}

// Returns the new heights that a point can be brought to. They have gaps if the thinnest leveling
// layer is more than the grinding and the other layers can make up for.
pub fn reachable_heights(old_height: Int, grinding: Range, limits: LayerLimits) -> Ladder {
  proved require limits.is_sound() and grinding.least <= grinding.most
  claim every height: Int {
    result.has(height) == limits.can_lift(height - old_height, grinding)
  }

  first = Range {
    least: old_height - grinding.most + limits.surface.least,
    most: old_height - grinding.least + limits.surface.most,
  }

  Ladder { first, step: limits.leveling, max_steps: limits.max_leveling_layers }
}

// Returns the way to reach a new height that takes the least asphalt, in the fewest layers.
pub fn treat(old_height: Int, new_height: Int, grinding: Range, limits: LayerLimits) -> Treatment {
  proved require limits.is_sound() and grinding.least <= grinding.most
  proved require limits.can_lift(new_height - old_height, grinding)
  claim result.new_height == new_height and result.is_buildable(old_height, grinding, limits)
  claim result.is_well_divided(limits)
  claim every other: Treatment {
    if other.is_buildable(old_height, grinding, limits) and other.new_height >= new_height {
      other.fill() >= result.fill() and other.leveling.size >= result.leveling.size
    }
  } by {
    stack_is_bounded(other.leveling, limits.leveling)
  }

  count = reachable_heights(old_height, grinding, limits).steps_to_reach(new_height)
  thinnest = limits.surface.least + count * limits.leveling.least
  fill = max(thinnest, new_height - old_height + grinding.least)

  // The surface mix is usually the dearer one, so the leveling layers take all that they can.
  surface = max(limits.surface.least, fill - count * limits.leveling.most)
  leveling = split_evenly(fill - surface, count, limits.leveling)
  Treatment { grinding: old_height + fill - new_height, leveling, surface, new_height }
}

// Divides a depth into layers that differ by at most 1 mm, with the thicker ones first.
fn split_evenly(depth: Int, count: Int, thickness: Range) -> List<Int> {
  require count >= 0 and count * thickness.least <= depth <= count * thickness.most
  claim result.size == count and result.sum() == depth
  claim every layer in result { thickness.has(layer) }
  claim is_even(result)

  var layers = List<Int>(), left = depth
  for done in 0..count {
    invariant layers.size == done and layers.sum() + left == depth
    invariant (count - done) * thickness.least <= left <= (count - done) * thickness.most
    invariant is_even(layers)
    invariant every lower in layers {
      (count - done) * (lower - 1) <= left <= (count - done) * lower
    }

    layer = left.ceil_div(count - done)
    layers.push(layer)
    left -= layer
  }

  layers
}
