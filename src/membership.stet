// One person's standing with one team.
import server/store

pub type Role = family | coach

// The role is none for someone who isn't approved.
pub type Membership { pub readonly role: Role? = none }

pub Membership is store.Row

pub fn Membership.new() -> Membership { Membership {} }

pub fn Membership.is_approved(self) -> Bool { @role is not none }

pub fn Membership.set_role(edit self, role: Role?) { @role = role }
