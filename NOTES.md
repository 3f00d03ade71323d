# Notes

## Rules that must always hold
1. Every batter who has finished a turn is counted once: as out, on base, scored or left on base.
2. Every run that counts has exactly one `scored` notice, about the child who scored it.
3. A heads-up has the same `time` as the turn that it announces.
4. Every pitch counts once, against the child who threw it, and the warning comes before the limit.
   In a dated game, it counts toward that child's total for that day and no other.
5. If my child is put in to pitch while owed rest, or with the limit already reached, I'm told without
   waiting for a pitch.
6. If a notice that I was sent turns out to be false, I'm told, even if I've since stopped following
   or muted its kind.
7. In whatever order games are scored, corrected and moved, the notices that stand are those of a
   season entered right the first time.
8. Only a game's scorekeeper can change its plays, and a play that's sent twice counts once.
9. A play that got OK is never lost, and its notices wait for me while I'm offline.
10. Only people approved for my child's team can follow my child, or be told anything about them.
11. Only my own `MUTE` mutes anything for me, and it changes nobody else's feed, and no other kind or
    team in mine.
12. Once I have an account, nothing but the league's `TOKEN` for my name changes which token signs in
    as me.
13. Once my child is on a roster, nothing but a `RENAME` of that jersey, by the league or that team's
    coach, changes their name.

For a game from an older version, rules 2, 3 and 5 to 7 wait until it catches up (see README.md).

## Other rules

### People and teams
- A coach counts as approved. Only the league demotes or revokes a coach.
- Taking back an approval ends the person's follows, and approving them again restores neither those
  nor their mutes. A change between family and coach keeps both.
- A scorekeeper needs no approval, and sees both teams' jersey numbers but no names. `SHOW` gives a
  family both teams' totals, and only its own team's players.
- Only the league gets `ERR no_game`. Anyone else gets `ERR denied`, as for a game that isn't theirs.
- `TOKEN` signs out every connection that used the old token. The account keeps its roles, follows,
  mutes, feed and games.
- A player is a team and a jersey, from 0 to 999 with no leading zero.
- Two names are the same only if they match exactly, once each run of spaces is made one.
- `RENAME` has `PLAYER`'s rules for names and its refusals. A jersey that's not on the roster gets
  `ERR no_player`.

### Notices
- Follows and mutes go by when a line is made, and not by when its play happened. So a follow brings
  no earlier notice, but a correction after a `FOLLOW` or an `UNMUTE` can bring an `AMEND` about a play
  from before it.
- A heads-up (`due_up`, `on_deck`, `at_bat`) is retracted if a lineup change, `SIDE` or `END`
  overtakes it before another pitch or move. After that it stands, even if the turn never comes.
- When a `FIX` changes who is about to bat, those heads-ups are `NOTICE`s, since they're true now.
- A notice of what a batter or a runner did is about one turn: the batter's first of that half, or
  with `time 2`, their second. A pinch runner's says whose turn it was. So if a correction gives a
  child's first turn to someone else, their second becomes their first, and it's `time 2` that's
  retracted.
- A notice is retracted when what happened changes, and not when only its words do. It keeps its
  number, and is read with today's name and wording. The day in `needs_rest`, the total in
  `near_limit` and the limit in either alert are facts, and not just words.
- The first run, each tie and each new leader is a lead change.
- When a request changes several games, they're sent one game at a time, in the order that they're
  played.

### Play
- A game ends only at `END`, so a league can have any number of innings, a time limit or a mercy
  rule. Runners still on base then are left on base.
- A lineup has 2 to 30 players.
- A batter whose turn is cut short by the end of a half leads off the next one, with a new count.
- A batter who is still on base can't be pitched to until a pinch runner replaces them.
- No run counts when there are two out and the batter strikes out, grounds out or flies out. On any
  other third out, the scorekeeper judges, even on what looks like a force, as in `FC/3-H/1X`.
- An intentional walk is scored as its balls. There's no code to start an extra inning with a runner
  on base.

### Pitching and dates
- Each game has its own pitch limit, with no age bands. A pitch past it is recorded, not refused.
- A child who is put in with the limit already reached gets no warning in that game, since it would
  come too late.
- `needs_rest` comes before a limit notice for the same child.
- A date is written as `2027-04-03` and a time as `09:00`, with no time zone. `ARMS` takes the same
  dates as `DATE`. Anything else, or an eleventh rest step, gets `ERR bad`.
- A game can be moved, but its date can't be taken away.
- A game from an older version also catches up at a `PLAY` that's sent again, at its team's `REST` if
  it's dated, and at a request about another game that may bear on its pitchers.

### Quotas and connections
- A line has 16,384 bytes. A game has 2,000 codes and 100,000 notices and retractions. A person can
  start 1,000 follows on each team. That quota, like the one for mutes, counts those that have ended,
  even by `REVOKE`. Past a quota, the request gets `ERR full`, or a long line `BYE too_long`. A play's
  number past 2,000 gets `ERR bad`.
- What a `PLAY` or a `FIX` sends counts toward its own game's 100,000, whichever game it's about. So
  one scorekeeper can't use up another's quota, or be refused because another game is full. What a
  `DATE`, a `LIMIT` or a `REST` sends counts toward none.
- A quota may refuse a `FIX` too, and the notices that it would have retracted then stand.
- A connection has 30 seconds to sign in, and may then be silent for two hours, or forever if it
  listens.
- An account's token holds up to 100 connections at once, and the next gets `BYE too_many`.
- Nothing is ever deleted, so start each season with a new data folder.
