// The operator's way to take a role back. It's the only way to remove a coordinator, since over
// HTTP none of them outranks another.
import settings
import system { Setting }
import server/members
import server/rules
import ./access { Role }
import ./state { database }

// Makes those members visitors, and ends all their sessions. It's one change, so that it reaches
// all of them or none.
pub fn demote(names: [Setting]) {
  database.change(rules.no_caller(), (_, tx) => {
    var ids = Set<Text>(), unknown = List<Text>()
    for name in names {
      // `by_name` would miss a member who is named by an address that hasn't been confirmed.
      if tx.members.any_by_name(name) is some(member) {
        if ids.add(member.id) {
          tx.log_after_commit("DEMOTE: {name} is now a visitor, and is logged out")
        }
      } else {
        _ = unknown.push_unique("{name}")
      }
    }

    if not unknown.is_empty() { fail no_such_names(unknown) }

    // Someone who is misusing their role may have filled the store.
    tx.allow_when_full()
    for id in ids {
      members.set_role(edit tx, id, Role.visitor.rank, members.allowed_by_app(), database)
      members.end_sessions(edit tx, id, members.allowed_by_app(), database)
    }
  })
}

fn no_such_names(names: [Text]) -> settings.Invalid {
  var reason: LogLine = "nobody has the name {names[0]}"
  for name in names[1..] { reason.add(" or the name {name}") }

  settings.invalid("DEMOTE", reason)
}
