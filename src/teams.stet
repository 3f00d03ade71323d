// The teams, their rosters, and who is approved for each. Every method that takes a Caller checks
// what that caller may do.
part terms/teams

import server/store
import ./accounts { Caller }
import ./membership { Membership, Role, Topic }
import ./names { Jersey, PlayerName, TeamId, UserId }
import ./news { RoutineKind }
import ./rejection { Rejection }

data Team {}
data Player { name: PlayerName }
data MembershipIndexes { team: store.Index<TeamId> }

MembershipIndexes is store.Indexes<(UserId, TeamId), Membership> {
  fn add_keys(edit self, id: (UserId, TeamId), _membership: Membership) { @team.add(id.1) }
}

pub type Teams {
  teams: store.Table<TeamId, Team> = store.Table(),
  players: store.Table<(TeamId, Jersey), Player> = store.Table(),
  memberships: store.Table<(UserId, TeamId), Membership, store.InMemory, MembershipIndexes> =
    store.Table(),
}

pub Teams is store.Tables

pub fn Teams.new() -> Teams { Teams {} }

// ## Who may do what

// What a caller is to one team.
type Rank = outsider | family | coach | league

pub fn Teams.membership(self, user: UserId, team: TeamId) -> Membership {
  claim result == (@memberships.row((user, team)) else Membership.new())

  @memberships.get((user, team)) else Membership.new()
}

fn Teams.rank(self, caller: Caller, team: TeamId) -> Rank {
  :person(user, _) = caller else return :league
  match @membership(user, team).role {
    none => :outsider
    some(:family) => :family
    some(:coach) => :coach
  }
}

// Whether the caller may see who plays for the team.
pub fn Teams.may_see(self, caller: Caller, team: TeamId) -> Bool {
  @rank(caller, team) is not :outsider
}

fn Teams.check_manages(self, caller: Caller, team: TeamId) {
  if @rank(caller, team) is not :coach | :league { fail Rejection.denied }
  @check_exists(team)
}

pub fn Teams.check_exists(self, team: TeamId) {
  if not @teams.has(team) { fail Rejection.no_team }
}

// ## Teams and rosters

pub fn Teams.add(edit self, caller: Caller, team: TeamId) {
  if caller is not :league { fail Rejection.denied }
  if @teams.has(team) { fail Rejection.exists }
  @teams.insert(team, Team {})
}

// The same player may be added again, so that a roster can be sent twice.
pub fn Teams.add_player(edit self, caller: Caller, team: TeamId, jersey: Jersey, name: PlayerName) {
  @check_manages(caller, team)
  if @players.get((team, jersey)) is some(player) {
    if player.name != name { fail Rejection.exists }
    return
  }

  @players.insert((team, jersey), Player { name })
}

pub fn Teams.rename_player(
  edit self,
  caller: Caller,
  team: TeamId,
  jersey: Jersey,
  name: PlayerName,
) {
  @check_manages(caller, team)
  if not @players.has((team, jersey)) { fail Rejection.no_player }
  @players.put((team, jersey), Player { name })
}

pub fn Teams.roster(self, caller: Caller, team: TeamId) -> List<(Jersey, PlayerName)> {
  // It gives this team's children, and no other's.
  claim if succeeds {
    every (jersey, name) in result { @players.row((team, jersey))?.name == name }
  }

  if not @may_see(caller, team) { fail Rejection.denied }
  @check_exists(team)
  @players.all().under(team).map(row => (row.key().1, row.value().name))
}

// This doesn't check who is asking, so use it only for a notice that may be delivered in full.
pub fn Teams.player_name(self, team: TeamId, jersey: Jersey) -> PlayerName {
  @players.get((team, jersey))?.name else panic("nobody is ever taken off a roster")
}

pub fn Teams.jerseys(self, team: TeamId) -> Set<Jersey> {
  Set.of(@players.all().under(team).map(row => row.key().1))
}

// ## Approvals

// With none, this takes the person's approval away. `now` is the number of the journal's last
// entry.
pub fn Teams.set_role(
  edit self,
  caller: Caller,
  team: TeamId,
  user: UserId,
  role: Role?,
  now: Int,
) {
  claim succeeds == (old self).may_set_role(caller, team, user, role)
  claim if succeeds { @changes_one_membership(old self, user, team, now) }

  @check_manages(caller, team)
  var membership = @membership(user, team)
  involves_a_coach = role == :coach or membership.role == :coach
  if involves_a_coach and caller is not :league { fail Rejection.denied }
  membership.set_role(role, now)
  @memberships.put((user, team), membership)
}

pub fn Teams.members(self, caller: Caller, team: TeamId) -> List<(UserId, Role)> {
  @check_manages(caller, team)
  @memberships
    .all_with_key(it => it.team, team)
    .to_list()
    .filter_map(((id, membership)) => membership.role.map(role => (id.0, role)))
}

// ## Following and muting

// This includes the teams that the person is no longer approved for.
pub fn Teams.memberships_of(self, user: UserId) -> List<(TeamId, Membership)> {
  claim every (team, membership) in result { membership == @membership(user, team) }
  claim every team: TeamId {
    result.has((team, @membership(user, team))) or @membership(user, team) == Membership.new()
  }

  claim every j in 0..result.size {
    every i in 0..j { result[i].0 != result[j].0 }
  }

  @memberships.all().under(user).to_list().map(((id, membership)) => (id.1, membership))
}

pub fn Teams.follow(edit self, user: UserId, team: TeamId, topic: Topic, now: Int) {
  claim if succeeds { @changes_one_membership(old self, user, team, now) }

  var membership = @membership(user, team)
  membership.follow(topic, now)
  if topic is :player(jersey) and not @players.has((team, jersey)) { fail Rejection.no_player }
  @memberships.put((user, team), membership)
}

pub fn Teams.unfollow(edit self, user: UserId, team: TeamId, topic: Topic, now: Int) {
  claim @changes_one_membership(old self, user, team, now)

  _ = @memberships.update((user, team), membership => membership.unfollow(topic, now))
}

pub fn Teams.mute(edit self, user: UserId, team: TeamId, kind: RoutineKind, now: Int) {
  claim if succeeds { @changes_one_membership(old self, user, team, now) }

  var membership = @membership(user, team)
  membership.mute(kind, now)
  @memberships.put((user, team), membership)
}

pub fn Teams.unmute(edit self, user: UserId, team: TeamId, kind: RoutineKind, now: Int) {
  claim @changes_one_membership(old self, user, team, now)

  _ = @memberships.update((user, team), membership => membership.unmute(kind, now))
}
