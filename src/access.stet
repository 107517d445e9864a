// Who may do what. The whole team shares one study, so roles are all that differ.
import json { Json }
import server/http
import server/saved_state
import server/verbs

// Each role includes those above it in this table. Anyone may sign up, and is then a visitor, who
// can neither read nor change the study. Ranks are saved with the accounts, so don't renumber them.
pub table Role | rank: Int {
  visitor      | 0
  observer     | 1
  bander       | 2
  coordinator  | 3
}

pub Role is Json

pub type Observer = verbs.HasRole<Text, 1>
pub type Bander = verbs.HasRole<Text, 2>
pub type Coordinator = http.Staff<Text>

pub fn Role.of_rank(rank: Int) -> Role {
  Role.all.first_where(role => role.rank == rank) else panic("only a role's rank is ever saved")
}

// Returns whether a change is being made by someone with at least this role.
pub fn acts_as(tx: saved_state.Tx, role: Role) -> Bool { tx.role >= role.rank }

// Returns whether the change may remove a sighting that this observer posted.
pub fn may_withdraw(tx: saved_state.Tx, observer_id: Str) -> Bool {
  // The route and its rule both call this, so only this claim would notice a slip in it.
  claim result == (tx.user_id == observer_id or tx.role >= Role.coordinator.rank)

  tx.user_id == observer_id or acts_as(tx, :coordinator)
}
