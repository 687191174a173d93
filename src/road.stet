// The surveyed road and the limits on its new surface. Lengths are in mm, and slopes are in
// hundredths of a percent.

import ./layers { LayerLimits }
import ./ranges { Range }

// A surveyed point. Points with the same index in each section form a line along the road, such as
// an edge or the crown.
pub data Point {
  // The distance to the right of the center line, in mm.
  offset: Int,
  // The height of the old surface, in mm.
  height: Int,
  // The height that the new surface has to have here, as at a bridge joint, in mm.
  fixed_height: Int? = none,
}

// A cross section of the road.
pub data Section {
  // The distance along the road, in mm.
  station: Int,
  // The points, from left to right.
  points: List<Point>,
  // The slope that the new surface needs from each point to the next, in hundredths of a percent.
  // A positive slope rises to the right.
  slopes: List<Range>,
  // How deep the old surface has to be ground, and how deep it may be, in mm.
  grinding: Range,
}

// How smooth the new surface has to be along the road.
pub data Smoothness {
  // The length over which the old road's trend is taken, in mm. Shorter bumps are evened out.
  trend_length: Int,
  // How far the new grade may be from the trend's, in hundredths of a percent.
  grade_tolerance: Int,
}

// A survey, with its sections in order of station, and the limits on the new surface.
pub data Road {
  sections: List<Section>,
  layers: LayerLimits,
  smoothness: Smoothness,
  // Whether the new surface has to be flush with the old road at each point of the first section.
  is_start_tied: Bool = false,
  // The same, for the last section.
  is_end_tied: Bool = false,
}

pub spec fn Section.is_sound(self) -> Bool {
  @points.size >= 2 and @slopes.size == @points.size - 1 and 0 <= @grinding.least <= @grinding.most
}

// Has the facts about a checked road that the proofs rely on.
pub spec fn Road.is_sound(self) -> Bool {
  @layers.is_sound() and @sections.size >= 2 and every section in @sections {
    section.is_sound() and section.points.size == @sections[0].points.size
  }
}

// Says whether a section is an end of the road that's tied in.
pub fn Road.is_tied_at(self, at: Int) -> Bool {
  (@is_start_tied and at == 0) or (@is_end_tied and at == @sections.size - 1)
}

// Returns the distance from one point to the next.
pub fn Section.strip_width(self, strip: Int) -> Int {
  @points[strip + 1].offset - @points[strip].offset
}

// Returns how far the old surface rises from one point to the next.
pub fn Section.strip_rise(self, strip: Int) -> Int {
  @points[strip + 1].height - @points[strip].height
}
