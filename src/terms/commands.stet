// The terms that the commands' claims use.
part of commands

spec fn is_off_limits(state: State, user: UserId, command: Command) -> Bool {
  match command {
    :add_account(_) | :replace_token(_) | :add_team(_) | :schedule(_, _) | :hand_over(_, _) => true
    :set_date(_, _) | :set_limit(_, _) | :set_rest(_, _) => true
    :add_player(team, _, _) | :rename_player(team, _, _) | :set_role(team, _, _) =>
      state.teams.membership(user, team).role != :coach
    :follow(team, _) | :mute(team, _) => not state.teams.is_approved(user, team)
    :unfollow(_, _) | :unmute(_, _) => false
    :add_play(game, _) | :fix_plays(game, _) => state.games.scheduled(game)?.scorekeeper != user
  }
}

spec fn gives_token(reply: Str, state: State, user: UserId) -> Bool {
  reply.starts_with("OK ") and state.accounts.token_hash(user) == sha256.sha256(reply[3..])
}

spec fn is_rightful_rename(
  state: State,
  caller: Caller,
  command: Command,
  team: TeamId,
  jersey: Jersey,
) -> Bool {
  command is :rename_player(asked_team, asked_jersey, _)
    and asked_team == team
    and asked_jersey == jersey
    and state.teams.may_keep_roster(caller, team)
}

spec fn has_right_role(
  before: State,
  after: State,
  caller: Caller,
  command: Command,
  user: UserId,
  team: TeamId,
) -> Bool {
  role = after.teams.membership(user, team).role
  if command is :set_role(asked_team, asked_user, asked_role)
      and asked_team == team
      and asked_user == user {
    role == asked_role and before.teams.may_set_role(caller, team, user, role)
  } else {
    role == before.teams.membership(user, team).role
  }
}

// Whether someone follows a topic once this command has been accepted.
spec fn follows_after(
  before: State,
  caller: Caller,
  command: Command,
  user: UserId,
  team: TeamId,
  topic: Topic,
) -> Bool {
  membership = before.teams.membership(user, team)
  is_caller = caller is :person(id, _) and id == user
  if is_caller and command == :follow(team, topic) { return membership.role is not none }
  if is_caller and command == :unfollow(team, topic) { return false }
  membership.is_following(topic) and command != :set_role(team, user, none)
}

// Whether someone has a kind muted once this command has been accepted.
spec fn mutes_after(
  before: State,
  caller: Caller,
  command: Command,
  user: UserId,
  team: TeamId,
  kind: NewsKind,
) -> Bool {
  membership = before.teams.membership(user, team)
  if caller is :person(id, _) and id == user {
    if command is :mute(asked_team, asked_kind) and asked_team == team and asked_kind == kind {
      return membership.role is not none
    }

    if command is :unmute(asked_team, asked_kind) and asked_team == team and asked_kind == kind {
      return false
    }
  }

  membership.is_muting(kind) and command != :set_role(team, user, none)
}

// Whether every notice, past or still to come, is addressed to the same people as before, apart
// from one person's of one kind about one team.
spec fn addresses_the_same_but(
  before: Teams,
  after: Teams,
  user: UserId,
  team: TeamId,
  kind: NewsKind,
) -> Bool {
  every reader: UserId {
    every about: TeamId {
      every number: Int {
        every news: News {
          (reader == user and about == team and news.kind() == kind)
            or after.membership(reader, about).is_addressed(number, news)
              == before.membership(reader, about).is_addressed(number, news)
        }
      }
    }
  }
}

spec fn scored_game(command: Command) -> GameId? {
  match command {
    :add_play(game, _) | :fix_plays(game, _) => game
    else => none
  }
}

spec fn counted_game(command: Command) -> GameId? {
  if command is :set_date(game, _) { game } else { scored_game(command) }
}

spec fn changes_season(command: Command) -> Bool {
  command is :add_play(_, _)
    | :fix_plays(_, _)
    | :set_date(_, _)
    | :set_limit(_, _)
    | :set_rest(_, _)
}
