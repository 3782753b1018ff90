// A trader's part in one week's round.
import server/store
import ./river { Name, Units }

// `site` is a position in the river's sites.
pub type Holding {
  pub readonly trader: Name,
  pub readonly site: Size,
  pub readonly allowance: Units,
}

pub Holding is store.Row
pub Holding is Equal

pub fn Holding.new(take trader: Name, site: Size, allowance: Units) -> Holding {
  Holding { trader, site, allowance }
}
