// Who the planner is. Only the settings that the server starts with can change that.
import settings
import server/members { Members }
import server/rules
import server/saved_state { Tx }
import ./state { database, planner_role }

// If PLANNER_NAME is a new account or a planner's, that account becomes the only planner.
pub fn appoint() {
  // A new planner replaces the others in one change, so that a crash can't leave both.
  members.add_admin_from_env_with(
    "PLANNER_NAME",
    "PLANNER_PASSWORD",
    database,
    planner_role,
    (draft, added) => demote(edit draft.tx, other_planners(draft.tx.members, added.id)),
  )

  // Data from an earlier release may have several planners already.
  name = settings.text("PLANNER_NAME") else return
  named = database.members().by_name(name) else return
  if named.role < planner_role { return }

  others = other_planners(database.members(), named.id)
  if not others.is_empty() {
    database.change(rules.no_caller(), (_, tx) => demote(edit tx, others))
  }
}

// Anyone may join, so there may be too many members to copy at once.
const page_size = 100

fn other_planners(everyone: Members, planner_id: Str) -> List<Text> {
  var ids = List<Text>(), after = ""
  loop {
    page = everyone.list(after, page_size)
    for member in page.items {
      if member.role >= planner_role and member.id != planner_id { ids.push(member.id) }
    }

    after = page.next else return ids
  }
}

fn demote(edit tx: Tx, ids: [Text]) {
  tx.allow_when_full()
  for id in ids {
    members.set_role(edit tx, id, 0, members.allowed_by_app(), database)
  }
}
