// Who may see what. Handlers look inside a trader's rows only through these functions.
import server/http
import server/private_rows { Private }
import ./holding { Holding }
import ./river { Name, Units }
import ./state { planner_role }

// Who is asking.
pub check Viewer { id: Text, is_planner: Bool }

pub fn viewer_for(caller: http.SignedIn<Text>) -> Viewer {
  claim result.id == caller.id and result.is_planner == (caller.role >= planner_role)

  Viewer { id: caller.id, is_planner: caller.role >= planner_role }
}

// The part of a holding that the planner entered.
pub data Granted { trader: Name, site: Size, units: Units }

pub fn read_allowance(viewer: Viewer, stored: Private<Holding>) -> Granted? {
  claim (result is not none) == (viewer.id == stored.owner or viewer.is_planner)

  held =
    try stored.read(private_rows.read_as(if viewer.is_planner { stored.owner } else { viewer.id }))
  Granted { trader: held.trader, site: held.site, units: held.allowance }
}
