// What a plan entitles one trader to for a week, and what they're granted.
import ./river { Name, Units }

// In a drought, priority 1 is served first.
pub type Priority = Int where 1 <= it <= 9

// An allowance as the planner entered it. `site` is a position in the river's sites.
pub data Entitlement { trader: Name, site: Size, units: Units, priority: Priority }

// Where the river would run short.
pub type Place = site(Name) | channel(Name)

// Rationing granted less than `entitlement`, since one more unit would leave `limited_by` short.
pub data Cut { entitlement: Units, limited_by: Place }

// An entitlement after any rationing. `allowance` is what the trader may take at their site.
pub data Grant {
  trader: Name,
  site: Size,
  allowance: Units,
  priority: Priority = 1,
  cut: Cut? = none,
}

pub fn Entitlement.in_full(self) -> Grant {
  Grant { trader: @trader, site: @site, allowance: @units, priority: @priority }
}

// This is the entitlement with nothing taken off, or else with a cut that says how much was.
pub spec fn Grant.is_share_of(self, entitled: Entitlement) -> Bool {
  @trader == entitled.trader
    and @site == entitled.site
    and @priority == entitled.priority
    and match @cut {
      some(cut) => @allowance < entitled.units and cut.entitlement == entitled.units
      none => @allowance == entitled.units
    }
}
