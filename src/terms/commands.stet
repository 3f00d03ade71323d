// The terms that the commands' claims use.
part of commands

spec fn is_off_limits(state: State, user: UserId, command: Command) -> Bool {
  match command {
    :add_account(_) | :replace_token(_) | :add_team(_) | :schedule(_, _) | :hand_over(_, _) => true
    :set_date(_, _) | :set_limit(_, _) | :set_rest(_, _) => true
    :add_player(team, _, _) | :rename_player(team, _, _) | :set_role(team, _, _) =>
      state.teams.membership(user, team).role != :coach
    :follow(team, _) | :mute(team, _) => not state.teams.is_approved(user, team)
    :unfollow(_, _) | :unmute(_, _) => false
    :add_play(game, _) | :fix_plays(game, _) => state.games.scheduled(game)?.scorekeeper != user
  }
}

spec fn gives_token(reply: Str, state: State, user: UserId) -> Bool {
  reply.starts_with("OK ") and state.accounts.token_hash(user) == sha256.sha256(reply[3..])
}

spec fn is_rightful_rename(
  state: State,
  caller: Caller,
  command: Command,
  team: TeamId,
  jersey: Jersey,
) -> Bool {
  command is :rename_player(asked_team, asked_jersey, _)
    and asked_team == team
    and asked_jersey == jersey
    and state.teams.may_keep_roster(caller, team)
}

spec fn has_right_role(
  before: State,
  after: State,
  caller: Caller,
  command: Command,
  user: UserId,
  team: TeamId,
) -> Bool {
  role = after.teams.membership(user, team).role
  if command is :set_role(asked_team, asked_user, asked_role)
      and asked_team == team
      and asked_user == user {
    role == asked_role and before.teams.may_set_role(caller, team, user, role)
  } else {
    role == before.teams.membership(user, team).role
  }
}

// Whether someone follows a topic once this command has been accepted.
spec fn follows_after(
  before: State,
  caller: Caller,
  command: Command,
  user: UserId,
  team: TeamId,
  topic: Topic,
) -> Bool {
  membership = before.teams.membership(user, team)
  is_caller = caller is :person(id, _) and id == user
  if is_caller and command == :follow(team, topic) { return membership.role is not none }
  if is_caller and command == :unfollow(team, topic) { return false }
  membership.is_following(topic) and command != :set_role(team, user, none)
}

// Whether someone has a kind muted once this command has been accepted.
spec fn mutes_after(
  before: State,
  caller: Caller,
  command: Command,
  user: UserId,
  team: TeamId,
  kind: NewsKind,
) -> Bool {
  membership = before.teams.membership(user, team)
  if caller is :person(id, _) and id == user {
    if command is :mute(asked_team, asked_kind) and asked_team == team and asked_kind == kind {
      return membership.role is not none
    }

    if command is :unmute(asked_team, asked_kind) and asked_team == team and asked_kind == kind {
      return false
    }
  }

  membership.is_muting(kind) and command != :set_role(team, user, none)
}

// Whether every notice, past or still to come, is addressed to the same people as before, apart
// from one person's of one kind about one team.
spec fn addresses_the_same_but(
  before: Teams,
  after: Teams,
  user: UserId,
  team: TeamId,
  kind: NewsKind,
) -> Bool {
  every reader: UserId {
    every about: TeamId {
      every number: Int {
        every news: News {
          (reader == user and about == team and news.kind() == kind)
            or after.membership(reader, about).is_addressed(number, news)
              == before.membership(reader, about).is_addressed(number, news)
        }
      }
    }
  }
}

spec fn scored_game(command: Command) -> GameId? {
  match command {
    :add_play(game, _) | :fix_plays(game, _) => game
    else => none
  }
}

spec fn counted_game(command: Command) -> GameId? {
  if command is :set_date(game, _) { game } else { scored_game(command) }
}

// All that's true to say of a game, going by its saved plays and its pitchers' workloads. Only
// claims call this.
fn true_notices(games: Games, teams: Teams, arms: Arms, id: GameId) -> List<Notice> {
  game = games.replay_in_season(id, teams, arms)
  notices.of_game(id, games.fixture(id), game)
}

// Whether this game's pitches are filed under its date, each team's as its own, and nowhere else.
spec fn is_counted(games: Games, arms: Arms, id: GameId, game: Game) -> Bool {
  every team: TeamId {
    every slot: Slot {
      if slot.game == id {
        side: Side = if games.scheduled(id)?.away == team { :away } else { :home }
        arms.thrown_in(team, slot)
          == if games.is_playing(team, slot) and game.phase is not :pregame {
            some(game.team(side).staff.totals)
          } else {
            none
          }
      }
    }
  }
}

spec fn counts_only(before: Arms, after: Arms, id: GameId) -> Bool {
  after.has_same_steps(before) and every team: TeamId {
    every slot: Slot {
      slot.game == id or identical(after.thrown_in(team, slot), before.thrown_in(team, slot))
    }
  }
}

// Whether the team's game at this slot has started, and its children bring something else to it
// now.
spec fn is_unsettled(before: Arms, after: Arms, team: TeamId, slot: Slot) -> Bool {
  after.thrown_in(team, slot) is not none and not after.has_same_workloads(before, team, slot)
}

spec fn lists_unsettled(slots: [Slot], before: Arms, after: Arms) -> Bool {
  every team: TeamId {
    every slot: Slot {
      not is_unsettled(before, after, team, slot) or slots.has(slot)
    }
  }
}

// Whether the game's standing notices are just those that its replay gives, and those that stood
// before have kept their numbers.
spec fn is_settled(before: Journal, after: State, id: GameId) -> Bool {
  true_notices(after.games, after.teams, after.arms, id) returns truth
    and after.journal.settles(before, id, truth)
}

// A game that can't be replayed, since a saved play has become illegal, keeps the notices it had.
spec fn is_amended(before: Journal, after: State, id: GameId) -> Bool {
  if true_notices(after.games, after.teams, after.arms, id) returns _ {
    is_settled(before, after, id)
  } else {
    after.journal.leaves_alone(before, id)
  }
}

spec fn changes_only(before: Journal, after: Journal, id: GameId) -> Bool {
  every other: GameId { other == id or after.leaves_alone(before, other) }
}

spec fn amends_just(before: Journal, after: State, slots: [Slot]) -> Bool {
  every id: GameId {
    if slots.any(slot => slot.game == id) {
      is_amended(before, after, id)
    } else {
      after.journal.leaves_alone(before, id)
    }
  }
}

// Every game but the one being scored is settled or left alone, and it's amended if its workloads
// changed.
spec fn has_amended(before: State, after: State, scored: GameId?) -> Bool {
  (every id: GameId {
    id == scored
      or is_settled(before.journal, after, id)
      or after.journal.leaves_alone(before.journal, id)
  })
    and every team: TeamId {
      every slot: Slot {
        if is_unsettled(before.arms, after.arms, team, slot) {
          slot.game != scored and is_amended(before.journal, after, slot.game)
        }
      }
    }
}
