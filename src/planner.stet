// Who the planner is. Only the settings that the server starts with can change that.
import settings
import server/members
import server/rules
import server/saved_state { Tx }
import ./state { database, planner_role }

// If PLANNER_NAME is a new account or a planner's, that account becomes the only planner.
pub fn appoint() {
  // A new planner replaces the others in one change, so that a crash can't leave both.
  members.add_admin_from_env_with(
    "PLANNER_NAME",
    "PLANNER_PASSWORD",
    database,
    planner_role,
    (draft, added) => demote_all_but(edit draft.tx, added.id),
  )

  // Data from an earlier release may have several planners already.
  name = settings.text("PLANNER_NAME") else return
  database.change(rules.no_caller(), (_, tx) => {
    tx.allow_when_full()
    if tx.members.by_name(name) is some(named) and named.role >= planner_role {
      demote_all_but(edit tx, named.id)
    }
  })
}

// Anyone may join, so there may be too many members to copy at once.
const page_size = 100

fn demote_all_but(edit tx: Tx, planner_id: Str) {
  var after = ""
  loop {
    page = tx.members.list(after, page_size)
    for member in page.items {
      if member.role >= planner_role and member.id != planner_id {
        members.set_role(edit tx, member.id, 0, members.allowed_by_app(), database)
      }
    }

    after = page.next else return
  }
}
