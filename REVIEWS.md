# Reviews

## 2027-01-09, after mutes
One bug, which needs an unusual lineup change. None was found in mutes.

### Bug: the wrong child bats when the batter leaves and the lineup is reordered
With jerseys 1 to 9 on both rosters, and Gran following the Owls' 3 and 4:

    GAME a owls foxes sam 85 75
    PLAY a 1 AWAY=1,2,3,4 HOME=1,2,3,4 AP=1 HP=1 START
    PLAY a 2 GO
    PLAY a 3 AWAY=3,4,1
    PLAY a 4 HR

#1 is out, and #2 is due up but goes home. Sam sends the same order without #2, written from the next
batter on.

**The right answer** is that #3 is up and hits the home run. NOTES.md says that if whoever was due up
has gone, "it's their substitute, or else the next in the order", and that's #3 in both lineups. The
program agrees if play 3 is `AWAY=3,4,1,2 AWAY=3,4,1`.

**The program** says `OK` to each, skips #3, and gives the home run to the wrong child. Gran reads:

    RETRACT 9 7 <time> a owls on_deck (top 1) #3 … is on deck
    NOTICE 10 <time> a owls at_bat (top 1) #4 … is up to bat
    NOTICE 12 <time> a owls batted (top 1) #4 … hits a home run

Two more inputs go wrong in the same way:
- With `AWAY=9,3,4,1` as play 3, #2's substitute #9 should be up. #4 is, so two children are skipped.
- With the lineup `1,2,3,4,5`, after #1 and #2 have batted, `AWAY=1,4,2,5` should bring up #4. It
  brings up #2, who has just batted.

### For the owner to decide
Each of these does what the ticket, README.md or NOTES.md says, but could hurt someone.
1. **Muting `batted` hides a child's home run, even from someone who wants `scored`.** A batter's own
   run or out is told only in the `batted` notice. So with `batted` muted and `scored` not, `HR` sends
   that child's family nothing. And with `out` muted, they still get "strikes out" and "singles, and
   is out on the bases". README.md lists the kinds, but doesn't say what each covers.
2. **A correction during a mute can leave a family believing less than the truth.** Gran is told that
   Mia triples and then scores, and mutes `batted`. A `FIX` makes the triple a home run. Both notices
   are retracted and nothing replaces them, so it reads as if Mia never scored. This bears on the open
   question in NOTES.md.
3. **A game with no `DATE` silently turns off the day's limit and rest.** With a warning at 4 and a
   limit of 6, a child threw 3 in a dated game and 3 in an undated one. No alert went out, and `ARMS`
   said `thrown 3`. `GAME` takes no date, and nothing tells the league that one is missing.
4. **A batter who is moved to the bottom of the order is still up.** With `1,2,3,4` and #2 due up but
   not there yet, `AWAY=1,3,4,2` leaves #2 at bat, so #3's turn would be told as #2's.
5. **A substitute can lose their turn to a neighbor's leaving.** With `1,2,3,4` and #2 due up, #1 goes
   home and #9 bats for #2. `AWAY=9,3,4` takes #9 for #1's substitute, and brings up #3.

A quota still refuses a `FIX`, and a run still counts on `FC/3-H/1X`. The owner has settled both.

### What was tried
All of it ran against the built server, over real sockets.
- **A separate model,** written from README.md and NOTES.md: 120 random seasons of 500 steps, with
  plays, fixes, dates, rest, follows, mutes, revocations, new tokens and kills. It agreed on which
  plays are refused, on `ARMS` and `MUTES`, and on 282,423 feed lines. Its lineups had only substitutes,
  so other lineup changes were tried by hand.
- **Edges:** a `FIX` cut off before its newline, the longest line, odd dates, numbers, codes and names,
  the 1,001st mute, outsiders' mutes, and a listener who stops halfway through a line.
- **Races and kills:** six scorekeepers' connections, two that mute and one that listens, killed six
  times. No confirmed play was lost, and the live feed matched the one read after each restart.
- **The data folder:** each file cut short, altered, emptied or removed, a second server on it, a link
  to it, and data from before mutes. The server either gave the whole feed or refused to start.
- **Size:** 200 teams and 2,000 games, with 523,800 notices, took 70 MB and restarted in 0.6 s. One
  account that follows all 200 teams' `PITCHING` took 22 s to read its 11,800 lines from the start,
  without holding up other requests.

## 2027-01-09, a second look
One small bug, in how heads-ups are numbered. The bug above is still open.

### Bug: after a late arrival, a heads-up names the wrong turn
With jerseys 1 to 9 on both rosters, and Gran following the Owls' 2:

    GAME a owls foxes sam 85 75
    PLAY a 1 AWAY=1,2,3,4 HOME=1,2,3,4 AP=1 HP=1 START
    PLAY a 2 B
    PLAY a 3 AWAY=1,9,2,3,4
    PLAY a 4 GO
    PLAY a 5 1B
    PLAY a 6 HR

#9 arrives during #1's turn, and goes in ahead of #2, who was on deck. #2 bats just once.

**The right answer** has no `time 2`. NOTES.md says that it means the batter's second turn of that
half, and that "heads-ups are counted in the same way".

**The program** calls one turn the second, and then the first:

    NOTICE 2 <time> a owls on_deck (top 1) #2 … is on deck
    NOTICE 8 <time> a owls on_deck (top 1, time 2) #2 … is on deck
    NOTICE 10 <time> a owls at_bat (top 1) #2 … is up to bat
    NOTICE 12 <time> a owls batted (top 1) #2 … hits a home run

- It stays one too high for the rest of the half, so #2's second turn is announced as `time 3`.
- It also happens when #9 joins the bottom of the order during the last batter's turn.
- If Sam sends `FIX a 2 AWAY=1,9,2,3,4 ; 3 B` after play 4, to say that #9 came before the first pitch,
  Gran gets only `RETRACT 9 8 … is on deck`. That's the notice that was true, and #2 is on deck as she
  reads it. Number 2, sent when it was really #9, stands.

### For the owner to decide
None of these breaks a written rule, but each could hurt someone.
1. **A mistyped pitch limit can't be mended.** After `GAME b foxes owls sam 850 75`, sending it again
   with 85 gets `ERR exists`, and no request changes or removes a game. `SHOW` doesn't give the limit,
   so the first sign was "has thrown 75 of 850 pitches", and 90 pitches brought no `at_limit`. Scoring
   it again under a new name and the same date made `ARMS` say 180, since the first game still counts
   until its plays are erased.
2. **A coach can undo the league's `REVOKE`.** After the league's `REVOKE owls gran`, the coach's
   `APPROVE owls gran` gets `OK`, and Gran reads the roster again. So the league can't bar someone
   from a child, and the coach isn't told that it tried. `REVOKE` with the wrong team also gets `OK`.
3. **A child who goes back in after reaching the limit brings no alert.** With a limit of 4,
   `HP=2 START F F F F HP=3 F` sends `at_limit`. A later `HP=2 F F F` sends nothing, so the family last
   heard of 4 pitches and the child has thrown 7. Being put into the day's next game does bring one.
4. **A batter who leaves with no substitute hands on their count.** With `1,2,3,4` and #1 up,
   `S S AWAY=2,3,4 S` tells #2's family that #2 "strikes out", on one pitch. Some leagues want that,
   but neither README.md nor NOTES.md says it.

### What was tried
All of it ran against the built server, over real sockets, and went where the first review didn't.
- **Any lineup, with pinch runners:** 600 random games, with 50,186 plays and 13,594 fixes. Nothing
  panicked, `SHOW`'s turns, outs and runs matched the notices, and each corrected game left the same
  notices as one scored right the first time. Every `batted` had an `at_bat` before it, though 88 of
  20,440 had a different `time`. Who should be up after a reordering wasn't checked again.
- **A busy Saturday:** 4,000 listeners and 20 games at once. The slowest `PLAY` took 0.24 s. After a
  restart they all read their feeds again in 0.9 s, and got the same lines.
- **No room:** a limit on file size, and one on memory. The write got `BYE down`, and no confirmed play
  was lost. Once the file could grow again, writes went on without a restart.
- **Slow clients:** a 7.8 MB feed read slowly, 90 listeners who read nothing, silence before and after
  sign-in, CRLF, and closing after half a line. A connection whose token was replaced stays open while
  it sends only malformed lines, but can do nothing.
- **Older data:** from before dates, it opened with the same feed. So did the first version's, but
  there a saved game with a run past a stranded runner, which is now refused, gives `ERR illegal` to
  `SHOW` and `DATE`. And the first `DATE` retracts a pinch runner's run, and sends it again.
- **Text:** names in other scripts and with invisible characters, and 59,049 ways to write a time.
