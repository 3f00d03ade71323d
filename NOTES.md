# Notes

## Open questions about the spec
- **Should the league be told which saved games are behind?** A game from an older version catches up
  only when a request changes it, and one with an illegal play only at its `FIX`. So for such a game,
  what rules 2, 10, 11 and 14 to 16 promise waits until then, and a finished one may wait for good.
  Nothing lists these games. For now, sending a game's `LIMIT` with the numbers that it has brings it
  up to date, or names the illegal play.

## Rules that must always hold
1. Every batter who has finished a turn is counted once: as out, on base, scored or left on base.
2. If a notice that I was sent turns out to be false, I'm told, even if I've since stopped following
   or muted its kind. A mute never holds back a retraction.
3. Only people approved for my child's team can follow my child, or be told anything about them.
4. Every pitch counts against the child who threw it, and the warning comes before the limit.
5. Only a game's scorekeeper can change it, and a play that's sent twice counts once.
6. A play that got OK is never lost, and its notices wait for me while I'm offline.
7. Once I have an account, nothing but the league's `TOKEN` for my name changes which token signs in
   as me.
8. Once my child is on a roster, nothing but a `RENAME` of that jersey, by the league or that team's
   coach, changes their name.
9. Every pitch in a dated game counts once, toward that child's total for that day and no other.
10. If my child is put in to pitch while owed rest, I'm told without waiting for a pitch.
11. In whatever order games are scored, corrected and moved, the notices that stand are those of a
    season entered right the first time.
12. My mutes change nobody else's feed, and no other kind or team in mine.
13. Nothing but my own `MUTE` mutes anything for me.
14. If my child is put in to pitch with the limit already reached, I'm told without waiting for a
    pitch.
15. Every run that counts has exactly one `scored` notice, about the child who scored it.
16. A heads-up has the same `time` as the turn that it announces.

## Other rules
- A follow starts from that moment. It brings no earlier notice, but does bring a later `AMEND`.
- A mute goes by when a line is made, and not by when its play happened. So a correction after
  `UNMUTE` can bring an `AMEND` about a play from during the mute. During a mute, a correction
  brings the retraction but not the `AMEND` that takes its place.
- Taking back an approval ends the person's follows and mutes, and approving them again doesn't
  restore those. A change between family and coach keeps them.
- Someone who is no longer approved still gets a retraction, with its numbers and no words.
- The league and a team's coaches approve people. Only the league names, demotes or revokes a coach.
  A coach counts as approved.
- A scorekeeper needs no approval, and sees both teams' jersey numbers but no names. `SHOW` gives a
  family both teams' totals, and only its own team's players.
- Only the league gets `ERR no_game`. Anyone else gets `ERR denied`, as for a game that isn't theirs.
- `TOKEN` signs out every connection that used the old token. The account keeps its roles, follows,
  mutes, feed and games.
- A player is a team and a jersey, from 0 to 999 with no leading zero. Nobody is taken off a roster.
- Two names are the same only if they match exactly, once each run of spaces is made one.
- `RENAME` has `PLAYER`'s rules for names and its refusals. A jersey that's not on the roster gets
  `ERR no_player`.
- A heads-up (`due_up`, `on_deck`, `at_bat`) is retracted if a lineup change, `SIDE` or `END`
  overtakes it before another pitch or move. After that it stands, even if the turn never comes.
- A notice of what a batter or a runner did is about one turn: the batter's first of that half, or
  with `time 2`, their second. A pinch runner's says whose turn it was. So if a correction gives a
  child's first turn to someone else, their second becomes their first, and it's `time 2` that's
  retracted.
- A notice is retracted when what happened changes, and not when only its words do. It keeps its
  number, and is read with today's name and wording.
- A game ends only at `END`, so a league can have any number of innings, a time limit or a mercy
  rule. Runners still on base then are left on base.
- A lineup has 2 to 30 players.
- A batter whose turn is cut short by the end of a half leads off the next one, with a new count.
- A batter who is still on base can't be pitched to until a pinch runner replaces them. There are no
  ghost runners.
- No run counts when there are two out and the batter strikes out, grounds out or flies out. On any
  other third out, the scorekeeper judges, even on what looks like a force, as in `FC/3-H/1X`.
- Each game has one pitch limit, with no age bands. In a dated game it applies to the child's total
  for the day, and in an undated one to that game's pitches alone. A `LIMIT` changes no other game's,
  even on the same day.
- A child who is put in with the limit already reached gets `at_limit` and no warning in that game,
  since a warning would come too late.
- The day in `needs_rest`, the total in `near_limit` and the limit in either alert are facts and not
  just words, so a notice is retracted when its own changes.
- `needs_rest` comes before a limit notice for the same child. When a request changes several games,
  they're sent one game at a time, in the order that they're played.
- A date is written as `2027-04-03` and a time as `09:00`, with no time zone. `ARMS` takes the same
  dates as `DATE`. Anything else, or an eleventh rest step, gets `ERR bad`.
- A game from an older version also catches up at a `PLAY` that's sent again, at its team's `REST` if
  it's dated, and at a request about another game that may bear on its pitchers.
- A game can be moved, but its date can't be taken away.
- A pitch past the limit is recorded, not refused. An intentional walk is scored as its balls. There's
  no code to start an extra inning with a runner on base.
- The first run, each tie and each new leader is a lead change.
- Quotas: a line has 16,384 bytes. A game has 2,000 codes and 100,000 notices and retractions. A person
  can start 1,000 follows and 1,000 mutes on each team, counting those that have ended, even by
  `REVOKE`. Past a quota, the request gets `ERR full`, or a long line `BYE too_long`. A play's number
  past 2,000 gets `ERR bad`.
- What a `PLAY` or a `FIX` sends counts toward its own game's 100,000, whichever game it's about. So
  one scorekeeper can't use up another's quota, or be refused because another game is full. What a
  `DATE`, a `LIMIT` or a `REST` sends counts toward none.
- A quota may refuse a `FIX` too, and the notices that it would have retracted then stand.
- A connection has 30 seconds to sign in, and may then be silent for two hours, or forever if it
  listens.
- An account's token holds up to 100 connections at once, and the next gets `BYE too_many`.
- Nothing is ever deleted, so start each season with a new data folder.
