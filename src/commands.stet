// The requests that write. Each edits a draft of the State, which is discarded if it's rejected.
part terms/commands

import sha256
import ./accounts { Caller }
import ./corrections {
  corrects_affected_games, is_counted, leaves_other_counts_alone, leaves_other_games_alone,
  matches_replay, true_notices,
}
import ./feed
import ./games { Games }
import ./membership { Topic }
import ./names { GameId, Jersey, TeamId, UserId }
import ./news { News, NewsKind }
import ./notices { Notice }
import ./protocol { Command }
import ./state { State }
import ./teams { Teams }

// Returns the reply. Names are looked up after the caller's rights, so a stranger can't probe for
// them.
pub fn run(edit state: State, caller: Caller, command: Command, now: Moment) -> Text {
  // **Accounts.** Once someone has an account, only the league's TOKEN for their name changes which
  // token is theirs.
  claim every user: UserId {
    if (old state).accounts.token_hash(user) is some(token_hash)
        and not (caller is :league and command == :replace_token(user)) {
      state.accounts.token_hash(user) == token_hash
    }
  }

  // The league can make any account that's new and replace the token of any that isn't, and is
  // given the token that now belongs to it.
  claim if caller is :league and command is :add_account(user) {
    if (old state).accounts.token_hash(user) is none {
      succeeds and gives_token(result, state, user)
    } else {
      fails :exists
    }
  }

  claim if caller is :league and command is :replace_token(user) {
    if (old state).accounts.token_hash(user) is none {
      fails :no_account
    } else {
      succeeds and gives_token(result, state, user)
    }
  }

  // **Rosters.** Once a child is on a roster, only a RENAME of that jersey, by the league or that
  // team's coach, changes their name.
  claim every team: TeamId {
    every jersey: Jersey {
      if (old state).teams.name_on_roster(team, jersey) is some(name)
          and not is_rightful_rename(old state, caller, command, team, jersey) {
        state.teams.name_on_roster(team, jersey) == name
      }
    }
  }

  // Those two can add a child under a free jersey, send the same one again, and mend any name.
  claim if command is :add_player(team, jersey, name)
      and (old state).teams.may_keep_roster(caller, team) {
    if (old state).teams.name_on_roster(team, jersey) is some(other) and other != name {
      fails :exists
    } else {
      succeeds and state.teams.name_on_roster(team, jersey) == name
    }
  }

  claim if command is :rename_player(team, jersey, name)
      and (old state).teams.may_keep_roster(caller, team) {
    if (old state).teams.name_on_roster(team, jersey) is none {
      fails :no_player
    } else {
      succeeds and state.teams.name_on_roster(team, jersey) == name
    }
  }

  // **Plays.** The scorekeeper's next play is accepted, unless the game would be impossible or too
  // long, and so is a fix of plays that exist. Nobody else's is.
  claim if command is :add_play(game, play) {
    if (old state).games.may_add(caller, game, play) {
      succeeds or corrections.score_game failed _
    } else {
      fails
    }
  }

  claim if command is :fix_plays(game, plays) {
    if (old state).games.may_fix(caller, game, plays) {
      succeeds or corrections.score_game failed _
    } else {
      fails
    }
  }

  // OK means that those plays are in the book as they were sent. No command changes any other play.
  claim if succeeds {
    match command {
      :add_play(game, play) => state.games.is_after((old state).games, game, [play])
      :fix_plays(game, plays) => state.games.is_after((old state).games, game, plays)
      else => state.games.has_same_plays((old state).games)
    }
  }

  // Only the league can make someone a game's scorekeeper, or change its date or its limit.
  claim if caller is not :league { state.games.has_same_schedule((old state).games) }

  // **Limits.** A game's two numbers change only at its LIMIT, and are then those that were sent.
  claim if succeeds {
    if command is :set_limit(game, pitch_limit) {
      state.games.has_new_limit((old state).games, game, pitch_limit)
    } else {
      state.games.keeps_limits((old state).games)
    }
  }

  // The league's LIMIT is accepted for any game that can be replayed, so no quota stops it.
  claim if caller is :league and command is :set_limit(game, _) {
    succeeds
      or (old state).games.scheduled(game) is none
      or Games.replay_in_season(id: game) failed _
  }

  // It brings that game into line with its replay, and no other game's notices change.
  claim if succeeds and old state.is_valid() and command is :set_limit(game, _) {
    matches_replay(old state.journal, state, game)
      and leaves_other_games_alone(old state.journal, state.journal, game)
  }

  // **Privacy.** An outsider gets the same refusal whatever a team or a game holds, and whether or
  // not it exists.
  claim if caller is :person(user, _) and is_off_limits(old state, user, command) { fails :denied }

  // **Approvals.** A role changes only when the league or one of the team's coaches sets it.
  claim if succeeds {
    every user: UserId {
      every team: TeamId {
        has_right_role(old state, state, caller, command, user, team)
      }
    }
  }

  // **Follows.** A follow starts only when an approved person asks for it, and ends only when they
  // ask or lose their approval.
  claim if succeeds {
    every user: UserId {
      every team: TeamId {
        every topic: Topic {
          state.teams.membership(user, team).is_following(topic)
            == follows_after(old state, caller, command, user, team, topic)
        }
      }
    }
  }

  // **Mutes.** A mute starts only when an approved person asks for it, and ends only when they ask
  // or lose their approval.
  claim if succeeds {
    every user: UserId {
      every team: TeamId {
        every kind: NewsKind {
          state.teams.membership(user, team).is_muting(kind)
            == mutes_after(old state, caller, command, user, team, kind)
        }
      }
    }
  }

  // Neither a MUTE nor an UNMUTE makes any difference, now or later, to what anyone else is sent,
  // or to what its sender is sent of another kind or about another team.
  claim if caller is :person(user, _) and command is :mute(team, kind) | :unmute(team, kind) {
    addresses_the_same_but(old state.teams, state.teams, user, team, kind)
  }

  // State.rules relies on this.
  claim if succeeds and old state.is_valid() {
    state.is_valid() and state.journal.continues(old state.journal)
  } by {
    cases command
  }

  // **Notices.** After a PLAY or a FIX, the notices that stand are just those that the replay
  // gives, and those that it gave before keep their numbers.
  claim if succeeds and old state.is_valid() and scored_game(command) is some(game) {
    state.journal.settles(
      old state.journal,
      game,
      true_notices(state.games, state.teams, old state.arms, game),
    )
  }

  // **Corrections.** Everyone who was sent a notice that the replay no longer gives has its
  // retraction in their feed.
  claim if succeeds and old state.is_valid() and scored_game(command) is some(game) {
    truth = true_notices(state.games, state.teams, old state.arms, game)
    every user: UserId {
      every number: Int {
        every notice: Notice {
          if notice.game == game
              and feed.has_notice(old state, user, number, notice)
              and not truth.has(notice) {
            feed.has_retraction(state, user, number, notice)
          }
        }
      }
    }
  } by {
    if scored_game(command) is some(game) {
      prove every user: UserId {
        every number: Int {
          every notice: Notice {
            if feed.has_notice(state, user, number, notice)
                and not state.journal.stands(number, notice) {
              feed.has_retraction(state, user, number, notice)
            }
          }
        }
      } by {
        feed.retraction_reaches(state, user, number, notice)
      }
    }
  }

  // **Other games.** Each whose pitchers' workloads have changed is brought into line with its
  // replay too, unless it has none. Any other game is either that or left alone.
  claim if succeeds and old state.is_valid() {
    corrects_affected_games(old state, state, scored_game(command))
  }

  // A game that's moved always is, since a DATE is refused if its own game has no replay.
  claim if succeeds and old state.is_valid() and command is :set_date(game, _) {
    matches_replay(old state.journal, state, game)
  }

  // Scoring an undated game makes no difference to any other.
  claim if succeeds and old state.is_valid() and scored_game(command) is some(game) {
    state.games.scheduled(game)?.date is not none
      or leaves_other_games_alone(old state.journal, state.journal, game)
  }

  // Whatever the command and the game, a notice that stops standing is retracted for all who got
  // it.
  claim if succeeds and old state.is_valid() {
    every user: UserId {
      every number: Int {
        every notice: Notice {
          if feed.has_notice(state, user, number, notice)
              and not state.journal.stands(number, notice) {
            feed.has_retraction(state, user, number, notice)
          }
        }
      }
    }
  }

  // **The day's pitches.** After a PLAY, a FIX or a DATE, that game's pitches count on its date and
  // on no other. No command changes any other game's.
  claim if succeeds and old state.is_valid() and counted_game(command) is some(game) {
    leaves_other_counts_alone(old state.arms, state.arms, game)
      and is_counted(
        state.games,
        state.arms,
        game,
        state.games.replay_in_season(game, state.teams, old state.arms),
      )
  }

  claim if counted_game(command) is none { state.arms.has_same_pitches(old state.arms) }

  // **The journal.** Only a command that changes a season adds to it.
  claim if not changes_season(command) { identical(state.journal, old state.journal) }

  // No command puts an old entry in a feed, or takes one out.
  claim if succeeds and old state.is_valid() { feed.keeps_the_past(old state, state) }

  // A new notice goes to just those who were following its topic and hadn't muted its kind.
  claim if succeeds and old state.is_valid() { feed.goes_to_followers(old state, state) }

  match command {
    :add_account(user) => return "OK {state.accounts.add(caller, user)}"
    :replace_token(user) => return "OK {state.accounts.replace_token(caller, user)}"
    :add_team(team) => state.teams.add(caller, team)
    :add_player(team, jersey, name) => state.teams.add_player(caller, team, jersey, name)
    :rename_player(team, jersey, name) => state.teams.rename_player(caller, team, jersey, name)
    :set_role(team, user, role) => {
      state.teams.set_role(caller, team, user, role, state.journal.last_number())
      state.accounts.check_exists(user)
    }
    :follow(team, topic) =>
      state.teams.follow(caller.user(), team, topic, state.journal.last_number())
    :unfollow(team, topic) =>
      state.teams.unfollow(caller.user(), team, topic, state.journal.last_number())
    :mute(team, kind) => state.teams.mute(caller.user(), team, kind, state.journal.last_number())
    :unmute(team, kind) =>
      state.teams.unmute(caller.user(), team, kind, state.journal.last_number())
    :schedule(game, fixture) => {
      state.games.schedule(caller, game, fixture)
      state.teams.check_exists(fixture.away)
      state.teams.check_exists(fixture.home)
      state.accounts.check_exists(fixture.scorekeeper)
    }
    :hand_over(game, scorekeeper) => {
      state.games.hand_over(caller, game, scorekeeper)
      state.accounts.check_exists(scorekeeper)
    }
    :set_date(game, date) => corrections.move_game(edit state, caller, game, date, now)
    :set_limit(game, pitch_limit) =>
      corrections.change_limit(edit state, caller, game, pitch_limit, now)
    :set_rest(team, steps) => corrections.change_rest(edit state, caller, team, steps, now)
    :add_play(game, play) => {
      written = state.games.add_play(caller, game, play)
      corrections.score_game(edit state, game, written, now)
    }
    :fix_plays(game, plays) => {
      for done, play in plays {
        invariant state.games.is_after((old state).games, game, plays[..done])
        invariant done == 0 or (old state).games.may_fix(caller, game, plays[..done])

        state.games.fix_play(caller, game, play)
      }

      corrections.score_game(edit state, game, :old_plays, now)
    }
  }

  "OK"
}
