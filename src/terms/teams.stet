// Who may change a roster or a membership, and what a change may do.
part of teams

pub spec fn Teams.name_on_roster(self, team: TeamId, jersey: Jersey) -> PlayerName? {
  @players.row((team, jersey))?.name
}

pub spec fn Teams.may_keep_roster(self, caller: Caller, team: TeamId) -> Bool {
  @teams.row(team) is not none and match caller {
    :league => true
    :person(id, _) => @membership(id, team).role == :coach
  }
}

pub spec fn Teams.is_approved(self, user: UserId, team: TeamId) -> Bool {
  @memberships.row((user, team)) is some(membership) and membership.role is not none
}

// Every membership is as of the journal's entry number `now`.
pub spec fn Teams.is_as_of(self, now: Int) -> Bool {
  every user: UserId {
    every team: TeamId { @membership(user, team).is_as_of(now) }
  }
}

// Whether this differs from `before` only in what one person is to one team from `now` on.
pub spec fn Teams.changes_one_membership(
  self,
  before: Teams,
  user: UserId,
  team: TeamId,
  now: Int,
) -> Bool {
  membership.keeps_the_past(before.membership(user, team), @membership(user, team), now)
    and (not before.membership(user, team).is_as_of(now) or @membership(user, team).is_as_of(now))
    and every other_user: UserId {
      every other_team: TeamId {
        (other_user == user and other_team == team)
          or @membership(other_user, other_team) == before.membership(other_user, other_team)
      }
    }
}

// The league may give any role. A team's coach may approve or revoke anyone but a coach.
pub spec fn Teams.may_set_role(
  self,
  caller: Caller,
  team: TeamId,
  user: UserId,
  role: Role?,
) -> Bool {
  @teams.row(team) is not none and match caller {
    :league => true
    :person(id, _) => @membership(id, team).role == :coach
      and role != :coach
      and @membership(user, team).role != :coach
  }
}
