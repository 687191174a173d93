// Checks what the caller passes in. The ranges aren't on the types, because a value that broke one
// there would abort the C program, and a slip in a survey should only be reported.

import ./accepted {
  are_accepted_boundaries, are_accepted_materials, is_accepted_road, is_accepted_section,
}
import ./layers { LayerLimits }
import ./quantities { Materials }
import ./ranges { Range }
import ./road { Road, Section }

// These are far beyond any real road, and are there to keep the arithmetic from overflowing.
const max_station = 10_000_000_000
const max_offset = 1_000_000
const max_height = 10_000_000
pub const max_slope = 10_000
pub const max_depth = 1000
pub const max_layers = 100
const max_density = 100_000

// The index of a section, and of a point or a slope in it.
pub data Place { section: Int, index: Int }

// What's wrong with the input. A case that's about one section or boundary holds its index.
pub type BadInput =
  | too_few_sections
  | station(Int)
  | point_count(Int)
  | slope_count(Int)
  | grinding(Int)
  | offset(Place)
  | height(Place)
  | slope(Place)
  | layers
  | smoothness
  | materials
  | boundary(Int)

BadInput is Shown {
  fn text(self) -> Text { @message() }
}

// Says what's wrong, in words.
export fn BadInput.message(self) -> Text {
  match self {
    :too_few_sections => "a road needs at least 2 sections"
    :station(at) => "sections[{at}]: stations must increase, within {max_station} mm of 0"
    :point_count(at) => "sections[{at}]: all sections need the same number of points, at least 2"
    :slope_count(at) => "sections[{at}]: there must be one slope fewer than there are points"
    :grinding(at) => "sections[{at}]: grinding needs 0 <= least <= most <= {max_depth} mm"
    :offset(at) => "{at.path("points")}: offsets must increase, within {max_offset} mm of 0"
    :height(at) => "{at.path("points")}: heights must be within {max_height} mm of 0"
    :slope(at) => "{at.path("slopes")}: a slope needs -{max_slope} <= least <= most <= {max_slope}"
    :layers => "layers need 1 <= least <= most <= {max_depth} mm, and a count of 0 to {max_layers}"
    :smoothness => "smoothness needs a positive trend length, and a tolerance of 0 to {max_slope}"
    :materials => "a material needs a density of 1 to {max_density} kg/m3, and a positive payload"
    :boundary(at) => "boundaries[{at}]: these must increase, between the first and last sections"
  }
}

fn Place.path(self, list: Str) -> Text { "sections[{@section}].{list}[{@index}]" }

pub fn check_road(road: Road) fails BadInput {
  claim succeeds == is_accepted_road(road)
  claim if succeeds { road.is_sound() }

  if road.sections.size < 2 { fail :too_few_sections }
  if not is_usable(road.layers) { fail :layers }
  if road.smoothness.trend_length <= 0 or not 0 <= road.smoothness.grade_tolerance <= max_slope {
    fail :smoothness
  }

  for at, section in road.sections {
    if not -max_station <= section.station <= max_station { fail :station(at) }
    if at > 0 and section.station <= road.sections[at - 1].station { fail :station(at) }
    if section.points.size != road.sections[0].points.size { fail :point_count(at) }
    check_section(section, at)
  }
}

fn check_section(section: Section, at: Int) fails BadInput {
  claim succeeds == is_accepted_section(section)
  claim if succeeds { section.is_sound() }

  if section.points.size < 2 { fail :point_count(at) }
  if section.slopes.size != section.points.size - 1 { fail :slope_count(at) }
  if not is_inside(section.grinding, 0, max_depth) { fail :grinding(at) }

  for index, point in section.points {
    place = Place { section: at, index }
    if not -max_offset <= point.offset <= max_offset { fail :offset(place) }
    if index > 0 and point.offset <= section.points[index - 1].offset { fail :offset(place) }
    if not is_height(point.height) { fail :height(place) }
    if point.fixed_height is some(fixed) and not is_height(fixed) { fail :height(place) }
  }

  for index, slope in section.slopes {
    if not is_inside(slope, -max_slope, max_slope) { fail :slope(Place { section: at, index }) }
  }
}

pub fn check_materials(materials: Materials) fails BadInput {
  claim succeeds == are_accepted_materials(materials)

  for material in [materials.millings, materials.leveling, materials.surface] {
    if not 1 <= material.density <= max_density or material.truck_payload <= 0 { fail :materials }
  }
}

// Returns the sections at which stretches begin and end, including the two ends of the road.
pub fn stretch_ends(boundaries: [Int], section_count: Int) -> List<Int> fails BadInput {
  require section_count >= 2
  claim succeeds == are_accepted_boundaries(boundaries, section_count)
  claim if succeeds {
    result == [0] + boundaries + [section_count - 1] and are_ends(result, section_count)
  }

  var ends: List<Int> = [0]
  for at, boundary in boundaries {
    if not ends[at] < boundary < section_count - 1 { fail :boundary(at) }
    ends.push(boundary)
  }

  ends.push(section_count - 1)
  ends
}

pub spec fn are_ends(ends: [Int], section_count: Int) -> Bool {
  every at, end in ends {
    0 <= end < section_count and every earlier in 0..at { ends[earlier] < end }
  }
}

fn is_usable(limits: LayerLimits) -> Bool {
  is_inside(limits.surface, 1, max_depth)
    and is_inside(limits.leveling, 1, max_depth)
    and 0 <= limits.max_leveling_layers <= max_layers
}

fn is_height(height: Int) -> Bool { -max_height <= height <= max_height }

fn is_inside(range: Range, low: Int, high: Int) -> Bool { low <= range.least <= range.most <= high }
