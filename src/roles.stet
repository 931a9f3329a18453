// Each account has one role, which is saved as its rank (`user.role`). An export that takes `Staff`
// in place of `User` refuses anyone but a steward.
import server/members

// Whoever joins is a newcomer until a steward lets them in.
pub type Role = newcomer | grower | steward

// The gap is for roles that may be added later, since a saved rank can't change its meaning.
pub table Role.rank(self) -> Int {
  :newcomer => 0
  :grower   => 1
  :steward  => 5
}

pub fn with_rank(rank: Int) -> Role {
  Role.all.filter(role => role.rank() <= rank).max_by(role => role.rank()) else :newcomer
}

// Whether they've been let in, and aren't disabled.
pub fn is_in_the_circle(member: members.Member) -> Bool {
  member.role >= Role.grower.rank() and not member.disabled
}
