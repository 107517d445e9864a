// The operator's way to take a role back. It's the only way to remove a coordinator, since over
// HTTP none of them outranks another.
import settings
import system { Setting }
import server/members
import server/rules
import ./access { Role }
import ./state { database }

// Makes that member a visitor, and ends all their sessions.
pub fn demote(name: Setting) {
  database.change(rules.no_caller(), (_, tx) => {
    // `by_name` would miss a member who is named by an address that hasn't been confirmed.
    member = tx.members.any_by_name(name)
      else fail settings.invalid("DEMOTE", "nobody has the name {name}")

    // Someone who is misusing their role may have filled the store.
    tx.allow_when_full()
    members.set_role(edit tx, member.id, Role.visitor.rank, members.allowed_by_app(), database)
    members.end_sessions(edit tx, member.id, members.allowed_by_app(), database)
    tx.log_after_commit("DEMOTE: {name} is now a visitor, and is logged out")
  })
}
