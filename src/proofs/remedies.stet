// Shows that turning a dial down passes over no setting that clears a spot.

part of remedies

spec fn Site.is_sound(self) -> Bool {
  is_accepted_road(@road) and has_every_height(@trend, @road) and @has(@spot)
}

spec fn Site.has(self, run: Run) -> Bool {
  run.is_within(@around) and @around.is_among(@road.sections.size)
}

spec fn Site.can_turn(self, remedy: Remedy) -> Bool {
  @is_sound()
    and can_apply(remedy, @road)
    and 0 <= remedy.first_section <= remedy.last_section < @road.sections.size
}

// Says that no setting in `from..to` clears a run.
spec fn Site.fails_between(
  self,
  loosest: Remedy,
  dial: Dial,
  from: Int,
  to: Int,
  run: Run,
) -> Bool {
  every setting in from..to { @fails_at(loosest, dial, setting, run) }
}

spec fn Site.fails_at(self, loosest: Remedy, dial: Dial, setting: Int, run: Run) -> Bool {
  opaque
  @can_turn(loosest)
    and 0 <= setting <= loosest.setting(dial)
    and not clears(loosest.turned(dial, setting), run, @road, @trend)
}

// Returns the setting at which `loosest` would just match `other` in what a dial controls.
spec fn setting_for(other: Remedy, loosest: Remedy, dial: Dial) -> Int {
  match dial {
    :grinding => other.grinding
    :slopes => other.slopes
    :layers => other.layers
    :tolerance => other.tolerance
    :start => loosest.last_section - other.first_section
    :end => other.last_section - loosest.first_section
  }
}

proof fn lower_settings_fail(site: Site, loosest: Remedy, dial: Dial, failed: Int, run: Run) {
  require site.can_turn(loosest) and site.has(run) and 0 <= failed <= loosest.setting(dial)
  require not clears(loosest.turned(dial, failed), run, site.road, site.trend)
  claim every lower in 0..=failed {
    not clears(loosest.turned(dial, lower), run, site.road, site.trend)
  } by {
    if clears(loosest.turned(dial, lower), run, site.road, site.trend) {
      looser_clears(
        loosest.turned(dial, failed),
        loosest.turned(dial, lower),
        run,
        site.road,
        site.trend,
      )
    }
  }
}

// If `other` needed a lower setting, then `loosest` would clear the spot at that setting too.
proof fn needs_no_less(site: Site, other: Remedy, loosest: Remedy, dial: Dial, setting: Int) {
  require site.can_turn(loosest) and 0 <= setting <= loosest.setting(dial)
  require site.fails_between(loosest, dial, 0, setting, site.around)
  require clears(other, site.around, site.road, site.trend) and is_looser(loosest, other, site.road)
  claim setting <= setting_for(other, loosest, dial)

  needed = setting_for(other, loosest, dial)
  if needed < setting {
    prove site.fails_at(loosest, dial, needed, site.around)
    looser_clears(loosest.turned(dial, needed), other, site.around, site.road, site.trend)
  }
}
