// Runs of consecutive sections. A grid has a row for each section, so these serve for rows too.

// The sections from the first to the last, including both.
pub data Run { first_section: Int, last_section: Int }

pub fn Run.new(first_section: Int, last_section: Int) -> Run { Run { first_section, last_section } }

pub spec fn Run.has(self, section: Int) -> Bool { @first_section <= section <= @last_section }

// Says that a run isn't empty, and lies within a road that has this many sections.
pub spec fn Run.is_among(self, section_count: Int) -> Bool {
  0 <= @first_section <= @last_section < section_count
}

// Says that a run isn't empty, and lies within another.
pub spec fn Run.is_within(self, outer: Run) -> Bool {
  outer.first_section <= @first_section <= @last_section <= outer.last_section
}
