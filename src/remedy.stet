// A change to a road's limits, and the rows that the road would have with it.

import ./grid { Row }
import ./heights { height_row, restates_from }
import ./input { max_depth, max_slope }
import ./layers { LayerLimits }
import ./ranges { Range }
import ./remedy_rules { can_apply, loosened, with_remedy }
import ./road { Road, Section }
import ./runs { Run }
import ./trend { has_every_height }

// Which limits a remedy changes. A spot's remedies are in this order.
pub type RemedyKind = grinding | slopes | layers | tolerance | grinding_and_slopes

// A change that loosens a road's limits. An amount that its kind doesn't name is 0.
pub data Remedy {
  kind: RemedyKind,
  // How much each section's deepest grinding goes up, in mm. It stops at 1 m.
  grinding: Int = 0,
  // How much each slope range widens at both ends, in hundredths of a percent. It stops at 100%.
  slopes: Int = 0,
  // How many more leveling layers are allowed.
  layers: Int = 0,
  // How much the grade tolerance goes up, in hundredths of a percent.
  tolerance: Int = 0,
  // The run of sections that the change is for. For layers and tolerance, it's the whole road.
  first_section: Int,
  last_section: Int,
}

// A part of a remedy that can be turned down to 0. `start` and `end` are each the run's length in
// spans, and turning one down moves that end of the run.
pub type Dial = grinding | slopes | layers | tolerance | start | end

pub fn Remedy.setting(self, dial: Dial) -> Int {
  match dial {
    :grinding => @grinding
    :slopes => @slopes
    :layers => @layers
    :tolerance => @tolerance
    :start | :end => @last_section - @first_section
  }
}

pub fn Remedy.turned(self, dial: Dial, to: Int) -> Remedy {
  match dial {
    :grinding => Remedy { ..self, grinding: to }
    :slopes => Remedy { ..self, slopes: to }
    :layers => Remedy { ..self, layers: to }
    :tolerance => Remedy { ..self, tolerance: to }
    :start => Remedy { ..self, first_section: @last_section - to }
    :end => Remedy { ..self, last_section: @first_section + to }
  }
}

// Returns the rows that some sections would have with the remedy applied.
pub fn Remedy.rows(self, road: Road, trend: [List<Int>], run: Run) -> List<Row> {
  proved require can_apply(self, road) and has_every_height(trend, road)
  proved require run.is_among(road.sections.size)
  claim result.size == run.last_section - run.first_section + 1
  claim restates_from(run.first_section, result, with_remedy(road, self), trend)

  max_leveling_layers = road.layers.max_leveling_layers + @layers
  layers = LayerLimits { ..road.layers, max_leveling_layers }
  tolerance = road.smoothness.grade_tolerance + @tolerance
  List.filled_by(run.last_section - run.first_section + 1, index => {
    at = run.first_section + index
    is_loosened = @first_section <= at <= @last_section
    section = if is_loosened { @loosen(road.sections[at]) } else { road.sections[at] }
    height_row(road, at, trend[at], section, layers, tolerance)
  })
}

fn Remedy.loosen(self, section: Section) -> Section {
  proved require @grinding >= 0 and @slopes >= 0
  claim result == loosened(section, self)

  slopes = section.slopes.map(slope => Range {
    least: max(slope.least - @slopes, -max_slope),
    most: min(slope.most + @slopes, max_slope),
  })

  deepest = min(section.grinding.most + @grinding, max_depth)
  Section { ..section, slopes, grinding: Range { ..section.grinding, most: deepest } }
}
