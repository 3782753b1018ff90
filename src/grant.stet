// What a plan gives one trader for a week.
import ./river { Name, Units }

// In a drought, priority 1 is served first.
pub type Priority = Int where 1 <= it <= 9

// Where the river would run short.
pub type Place = site(Name) | channel(Name)

// Rationing granted less than `entitlement`, since one more unit would leave `limited_by` short.
pub data Cut { entitlement: Units, limited_by: Place }

// `site` is a position in the river's sites, and `allowance` is what the trader may take there.
pub data Grant {
  trader: Name,
  site: Size,
  allowance: Units,
  priority: Priority = 1,
  cut: Cut? = none,
}

// This is the entitled grant with nothing taken off, or else with a cut that says how much was.
pub spec fn Grant.is_share_of(self, entitled: Grant) -> Bool {
  @trader == entitled.trader
    and @site == entitled.site
    and @priority == entitled.priority
    and match @cut {
      some(cut) => @allowance < entitled.allowance and cut.entitlement == entitled.allowance
      none => @allowance == entitled.allowance
    }
}
