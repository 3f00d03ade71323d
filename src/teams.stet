// The teams, their rosters, and who is approved for each. Every method that takes a Caller checks
// what that caller may do.
import server/store
import ./accounts { Caller }
import ./membership { Membership, Role, Topic }
import ./names { Jersey, PlayerName, TeamId, UserId }
import ./rejection { Rejection }

data Team {}
data Player { name: PlayerName }
data MembershipIndexes { team: store.Index<TeamId> }

MembershipIndexes is store.Indexes<(UserId, TeamId), Membership> {
  fn add_keys(edit self, id: (UserId, TeamId), _membership: Membership) { @team.add(id.1) }
}

pub type Teams {
  teams: store.Table<TeamId, Team> = store.Table(),
  players: store.Table<(TeamId, Jersey), Player> = store.Table(),
  memberships: store.Table<(UserId, TeamId), Membership, store.InMemory, MembershipIndexes> =
    store.Table(),
}

pub Teams is store.Tables

pub fn Teams.new() -> Teams { Teams {} }

// ## Who may do what

// What a caller is to one team.
type Rank = outsider | family | coach | league

pub fn Teams.membership(self, user: UserId, team: TeamId) -> Membership {
  claim result == (@memberships.row((user, team)) else Membership.new())

  @memberships.get((user, team)) else Membership.new()
}

pub spec fn Teams.is_approved(self, user: UserId, team: TeamId) -> Bool {
  @memberships.row((user, team)) is some(membership) and membership.role is not none
}

fn Teams.rank(self, caller: Caller, team: TeamId) -> Rank {
  :person(user, _) = caller else return :league
  match @membership(user, team).role {
    none => :outsider
    some(:family) => :family
    some(:coach) => :coach
  }
}

// Whether the caller may see who plays for the team.
pub fn Teams.may_see(self, caller: Caller, team: TeamId) -> Bool {
  @rank(caller, team) is not :outsider
}

fn Teams.check_manages(self, caller: Caller, team: TeamId) {
  if @rank(caller, team) is not :coach | :league { fail Rejection.denied }
  @check_exists(team)
}

pub fn Teams.check_exists(self, team: TeamId) {
  if not @teams.has(team) { fail Rejection.no_team }
}

// ## Teams and rosters

pub fn Teams.add(edit self, caller: Caller, team: TeamId) {
  if caller is not :league { fail Rejection.denied }
  if @teams.has(team) { fail Rejection.exists }
  @teams.insert(team, Team {})
}

// Adds a player, or mends the name of the one who wears that number.
pub fn Teams.name_player(
  edit self,
  caller: Caller,
  team: TeamId,
  jersey: Jersey,
  name: PlayerName,
) {
  @check_manages(caller, team)
  @players.put((team, jersey), Player { name })
}

pub fn Teams.roster(self, caller: Caller, team: TeamId) -> List<(Jersey, PlayerName)> {
  // It gives this team's children, and no other's.
  claim if succeeds {
    every (jersey, name) in result { @players.row((team, jersey))?.name == name }
  }

  if not @may_see(caller, team) { fail Rejection.denied }
  @check_exists(team)
  @players.all().under(team).map(row => (row.key().1, row.value().name))
}

// This doesn't check who is asking, so use it only for a notice that may be delivered in full.
pub fn Teams.player_name(self, team: TeamId, jersey: Jersey) -> PlayerName {
  @players.get((team, jersey))?.name else panic("nobody is ever taken off a roster")
}

pub fn Teams.jerseys(self, team: TeamId) -> Set<Jersey> {
  Set.of(@players.all().under(team).map(row => row.key().1))
}

// ## What a change may do

// Every membership is as of the journal's entry number `now`.
pub spec fn Teams.is_as_of(self, now: Int) -> Bool {
  every user: UserId {
    every team: TeamId { @membership(user, team).is_as_of(now) }
  }
}

pub spec fn Teams.has_same_members(self, before: Teams) -> Bool {
  identical(@memberships, before.memberships)
}

// Whether this differs from `before` only in what one person is to one team from `now` on.
pub spec fn Teams.changes_only(self, before: Teams, user: UserId, team: TeamId, now: Int) -> Bool {
  membership.keeps_the_past(before.membership(user, team), @membership(user, team), now)
    and (not before.membership(user, team).is_as_of(now) or @membership(user, team).is_as_of(now))
    and every other_user: UserId {
      every other_team: TeamId {
        (other_user == user and other_team == team)
          or @membership(other_user, other_team) == before.membership(other_user, other_team)
      }
    }
}

// The league may give any role. A team's coach may approve or revoke anyone but a coach.
pub spec fn Teams.may_set_role(
  self,
  caller: Caller,
  team: TeamId,
  user: UserId,
  role: Role?,
) -> Bool {
  @teams.row(team) is not none and match caller {
    :league => true
    :person(id, _) => @membership(id, team).role == :coach
      and role != :coach
      and @membership(user, team).role != :coach
  }
}

// ## Approvals

// With none, this takes the person's approval away. `now` is the number of the journal's last
// entry.
pub fn Teams.set_role(
  edit self,
  caller: Caller,
  team: TeamId,
  user: UserId,
  role: Role?,
  now: Int,
) {
  claim succeeds == (old self).may_set_role(caller, team, user, role)
  claim if succeeds { @changes_only(old self, user, team, now) }

  @check_manages(caller, team)
  var membership = @membership(user, team)
  involves_a_coach = role == :coach or membership.role == :coach
  if involves_a_coach and caller is not :league { fail Rejection.denied }
  membership.set_role(role, now)
  @memberships.put((user, team), membership)
}

pub fn Teams.members(self, caller: Caller, team: TeamId) -> List<(UserId, Role)> {
  @check_manages(caller, team)
  @memberships
    .all_with_key(it => it.team, team)
    .to_list()
    .filter_map(((id, membership)) => membership.role.map(role => (id.0, role)))
}

// ## Following

// This includes the teams that the person is no longer approved for.
pub fn Teams.memberships_of(self, user: UserId) -> List<(TeamId, Membership)> {
  claim every (team, membership) in result { membership == @membership(user, team) }
  claim every team: TeamId {
    result.has((team, @membership(user, team))) or @membership(user, team) == Membership.new()
  }

  claim every j in 0..result.size {
    every i in 0..j { result[i].0 != result[j].0 }
  }

  @memberships.all().under(user).to_list().map(((id, membership)) => (id.1, membership))
}

pub fn Teams.follow(edit self, user: UserId, team: TeamId, topic: Topic, now: Int) {
  claim if succeeds { @changes_only(old self, user, team, now) }

  var membership = @membership(user, team)
  membership.follow(topic, now)
  if topic is :player(jersey) and not @players.has((team, jersey)) { fail Rejection.no_player }
  @memberships.put((user, team), membership)
}

pub fn Teams.unfollow(edit self, user: UserId, team: TeamId, topic: Topic, now: Int) {
  claim @changes_only(old self, user, team, now)

  _ = @memberships.update((user, team), membership => membership.unfollow(topic, now))
}
