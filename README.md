# Follow Your Young Ballplayer
This is a server for a youth baseball league, so that relatives who miss a game know when their player
is about to bat. A scorekeeper sends it lineups and short play codes over TCP. From those, the broker
keeps the count, the runners, the batting orders and the pitch totals, and tells each family about the
children and situations that it follows. It also warns when a young pitcher nears the league's limit
or is owed rest. When an earlier play is corrected, it replays the game and sends the differences.

## Trying it
Paste this into bash in the project's folder. It builds the server and starts it on a new data folder.
The league sets up a game, and Gran follows Mia. Then Sam keeps score, and finds that Mia's home run
was really a double.

```bash
stet build
league=0123456789abcdef0123456789abcdef
LEAGUE_TOKENS=office:$league tmp/main --listen 127.0.0.1:7070 --data "$(mktemp -d)" &
sleep 1

# Signs in with a token, sends each request, and prints the lines that come back.
send() {
  printf '%s\n' "LOGIN $1" "${@:2}" >&3
  while read -r -t 1 line <&3; do echo "$line"; done
} 3<>/dev/tcp/127.0.0.1/7070

# The reply to ACCOUNT has that person's token.
sam=$(send $league 'ACCOUNT sam' | sed -n 's/^OK //p')
gran=$(send $league 'ACCOUNT gran' | sed -n 's/^OK //p')

# This game has a limit of 85 pitches, and a warning at 75.
send $league 'TEAM owls' 'PLAYER owls 3 Ana' 'PLAYER owls 7 Mia' \
  'TEAM foxes' 'PLAYER foxes 4 Ben' 'PLAYER foxes 9 Cy' \
  'APPROVE owls gran' 'GAME sat owls foxes sam 85 75'
send $gran 'FOLLOW owls 7'
send $sam 'PLAY sat 1 AWAY=3,7 HOME=4,9 AP=3 HP=9 START' \
  'PLAY sat 2 B S GO' 'PLAY sat 3 HR' 'FIX sat 3 2B'
send $gran LISTEN
kill $!
```

The server warns that its folder is new and has no backup, and each request gets `OK`. Then Gran reads
these lines. If she had been listening during the game, each would have come as it happened.

    NOTICE 2 <time> sat owls on_deck (top 1) #7 Mia is on deck
    NOTICE 6 <time> sat owls at_bat (top 1) #7 Mia is up to bat
    NOTICE 8 <time> sat owls batted (top 1) #7 Mia hits a home run
    NOTICE 9 <time> sat owls scored (top 1) #7 Mia scores
    NOTICE 13 <time> sat owls on_deck (top 1, time 2) #7 Mia is on deck
    RETRACT 14 8 <time> sat owls batted (top 1) #7 Mia hits a home run
    RETRACT 15 9 <time> sat owls scored (top 1) #7 Mia scores
    AMEND 18 <time> sat owls batted (top 1) #7 Mia doubles

For a real league, `stet release` writes the server to out/main. Give it a data folder that lasts, and
put the officials' own `name:token` pairs in `LEAGUE_TOKENS`, with commas between. Make each token from
32 random hex digits. The protocol is plain text, so put a TLS proxy in front of it before it leaves
the machine.

## The protocol
A request is one line of words, and the first is `LOGIN token`. The reply is `OK …` or `ERR word`
(src/rejection.stet explains the words), and a listing is `OK n` and then n lines. A rejected request
changes nothing. `BYE reason` ends the connection. After `BYE down` or no reply, a write may have been
saved, and it's safe to send a `PLAY` or a `FIX` again. Accounts, teams and games are named with up
to 32 lower-case letters, digits and hyphens.

| Who | Request | |
|-|-|-|
| The league | `ACCOUNT user` | Makes an account. A name that's in use gets `ERR exists` |
| | `TOKEN user` | Replaces an account's token, and replies with the new one |
| | `TEAM team`, `COACH team user` | Makes a team, or makes someone its coach |
| | `GAME game away home scorekeeper limit warn_at` | Schedules a game, with its pitch limit |
| | `SCORER game user` | Changes its scorekeeper |
| | `DATE game 2027-04-03 10:00` | Says when it's played, or moves it. `SHOW` then ends with `date 2027-04-03 10:00` |
| | `LIMIT game limit warn_at` | Replaces both numbers for the whole game, even a finished one |
| | `REST team 21:1 36:2 …`, `REST team NONE` | Replaces or clears a team's rest steps |
| A coach, or the league | `PLAYER team jersey name` | Adds a player. A jersey that's in use gets `ERR exists`, unless the name is the same |
| | `RENAME team jersey name` | Mends a name, in old notices too. Follows stay, and nothing is sent |
| | `APPROVE team user`, `REVOKE team user`, `MEMBERS team` | Approves someone for the team, takes that back, or lists who is approved |
| Someone approved | `FOLLOW team topic`, `UNFOLLOW team topic` | Starts or stops following a topic, which is a jersey, `LEAD` or `PITCHING` |
| | `MUTE team kind`, `UNMUTE team kind` | Stops or resumes one kind of notice about a team |
| | `ROSTER team`, `SHOW game` | Lists a team's children, or gives a game's scoreboard. The league may too, and a scorekeeper may `SHOW`. The scoreboard ends with `limit 85 warn 75`, before any `date` line |
| | `ARMS team 2027-04-05` | Lists the roster, with each child's pitches that day and any rest that's owed. The league may too |
| The scorekeeper | `PLAY game n codes…` | Adds play n, counting from 1 |
| | `FIX game n codes… ; n codes…` | Replaces one or more plays. With no codes, it erases one |
| | `PLAYS game` | Lists the game's plays. The league may too |
| Any account | `LISTEN`, `LISTEN n` | Replies with the latest number, and sends your feed from the start, or after number n |
| | `FOLLOWS`, `MUTES`, `PING` | Lists your follows or your mutes, or just replies `OK` |

If the reply to `ACCOUNT` is lost, get a token with `TOKEN`. First make sure that the name wasn't
already someone else's, since whoever is given the new token has that account.

**A coach can approve someone whom the league revoked,** so a `REVOKE` doesn't bar anyone from a team.

A jersey is one child's for the season. Enter a child who inherits a shirt under an unused number,
such as 107, since a `RENAME` would give them the first child's followers and notices.

### The feed
These lines come between replies. Their numbers rise, with gaps, so reconnect with `LISTEN` and the
last one that you saw. If you close your side after `LISTEN`, you get all that's waiting, and then
the connection ends.

| Line | Means |
|-|-|
| `NOTICE n time game team kind sentence` | This has just happened |
| `AMEND n time game team kind sentence` | A correction shows that this happened earlier |
| `RETRACT n m time game team kind sentence` | Number m was false |
| `WITHHELD n`, `RETRACT n m` | The same, about a team that you're no longer approved for |

| Topic | Kind | Covers |
|-|-|-|
| A jersey | `due_up` | The child's team is in the field, and they lead off its next half |
| | `on_deck`, `at_bat` | They bat next, or now |
| | `batted` | How their turn ended, even in an out or a run, as in "strikes out" or "singles, and is out on the bases" |
| | `scored` | Every run of theirs that counts, as a runner or on their own play. It comes after those of the runners ahead |
| | `out` | They're put out as a runner. A batter's own out is only in `batted` |
| | `pitching` | Their first pitch of a game |
| A jersey, or `PITCHING` for the whole team | `near_limit`, `at_limit` | A pitcher has reached the warning number, or the limit |
| | `needs_rest` | A pitcher is put in while owed rest |
| `LEAD` | `lead`, `final` | The lead changes, or the game ends |

`on_deck` and `at_bat` have the number of the turn that they announce, which is one more than the
child has finished in that half, as in `(top 1, time 2)`. **One that still stands isn't sent again for
the same turn, even after a lineup change.** So if a late arrival goes in ahead of a child who was on
deck for a pitch, the family next hears when the child is up to bat.

**The numbers are a limit on privacy.** They count the whole league's notices, so the reply to
`LISTEN` and the gaps in a feed tell any account how many there have been. They name no team or
child. But by comparing that count before and after a play, a scorekeeper can work out that a pitcher
is owed rest, or has pitched in another game that day.

### Mutes
After `MUTE owls on_deck`, no new `NOTICE` or `AMEND` of that kind about the Owls goes into your feed,
whatever you follow now or later. What's already in your feed stays, and **is still retracted if it
turns out to be false.** Any kind can be muted but `near_limit`, `at_limit` and `needs_rest`, which
get `ERR bad`. You can start 1,000 mutes on each team.

`UNMUTE` brings back nothing that was skipped, and gets `OK` even with nothing to end. `MUTES` has a
line such as `owls on_deck` for each mute, in alphabetical order. A mute belongs to the account, and
lasts until its `UNMUTE`, or a `REVOKE` on that team.

### Days and rest
Dated games go in order of date, time and then name, whenever they're scored. **All of a game's
pitches count on its date, even if it's resumed on a later day.** An undated game counts toward
nothing, and its limit applies to its own pitches alone.

In a dated game, `near_limit` and `at_limit` add the child's pitches in their team's earlier games
that day. `SHOW` still gives that game's pitches.

`REST owls 21:1 36:2 51:3 66:4` says that a day's total of 36 to 50 earns two days off, so Saturday's
pitcher is back on Tuesday. There are one to ten steps, whose pitches (1 to 999) and days (1 to 14)
both rise. Rest covers only later days, and the latest return holds. A pitch during rest is recorded,
and counts like any other. `ARMS` has a line such as `3 thrown 40 rested Ana` or
`7 thrown 0 back 2027-04-07 Mia` for each child.

A pitcher is put in at `START`, or by a later `AP=` or `HP=`. The first time in each game, their
followers get `needs_rest` if they're resting, and `at_limit` or else `near_limit` if the day's
earlier games already reach that number. These stand even if the child never throws.

**Each time a child who has reached the limit is brought back, `at_limit` is sent again at once,** in
any game. A dated one goes by the day's total so far. It's marked with the half in progress, and a
half's second is `time 2`. Naming the pitcher who's already in sends nothing, and `near_limit` and
`needs_rest` aren't repeated.

A `PLAY`, `FIX`, `DATE` or `REST` can change what's true in other games. What has become false there
is retracted, and what's newly true is an `AMEND`. It's all saved with the request, or none of it is.
A `LIMIT` corrects its own game in the same way, and an alert that names the old limit is false.

### Play codes
| Code | Means |
|-|-|
| `AWAY=3,7,12`, `HOME=…` | A batting order. Send all of it again for a substitute or a late arrival |
| `AP=3`, `HP=9` | The away or the home pitcher |
| `R1=5`, `R2=…`, `R3=…` | A pinch runner on that base |
| `START`, `SIDE`, `END` | Play begins; a half ends early, as at a run limit; the game ends |
| `B`, `S`, `F` | A ball, a strike, a foul. The broker calls walks and strikeouts |
| `1B`, `2B`, `3B`, `HR` | A hit. Runners advance as far as the batter |
| `HBP`, `E`, `FC` | Hit by a pitch, an error, a fielder's choice. Forced runners advance |
| `GO`, `FO` | A ground out, a fly out. Runners hold |
| `1-2`, `3-H`, `2X` | A move: the runner on that base advances, scores or is out. From `B`, it's the batter |

Every code from `B` to `FO` is one pitch. Join moves to a pitch or to each other with `/`, as in
`1B/2-H`, the double play `GO/1X`, the dropped third strike `S/B-1` or the double steal `1-2/2-3`.
**On the play that makes the third out, a run counts only if it's written.** So if two score, write
both, as in `1B/3-H/2-H/BX`. That goes for a home run too: with two out, `HR/1X` reads "hits a home
run, but the run doesn't count", and `HR/1X/B-H` counts it.

When a lineup changes, whoever was due up still is, wherever they're now written. If they've gone:
- and those who stay keep their order, their substitute is up, or else the next in the order. Where
  several neighbors go and fewer come, the newcomers are taken to replace the first of them.
- and those who stay are written in a different order, the first newcomer on the line is up. With no
  newcomer, it's the next child of the old order who's still there.

**Make one change at a time,** as in `AWAY=1,9,3,4 AWAY=9,3,4`, so that the broker needn't guess.

When a batter leaves during their turn, the count passes to whoever is up. So with #7 at bat,
`S S AWAY=2,3,4 S` tells #2's family that #2 strikes out.

Moving the batter who is due up to the bottom of the order takes two lineups, since they'd still be up
after one. Take them out and then add them, as in `AWAY=1,3,4 AWAY=1,3,4,7`.

There are no ghost runners, so a team needs four players to bat with the bases loaded.

A `PLAY` or a `FIX` that would leave an impossible game gets `ERR illegal play code reason`
(src/mistake.stet explains the reasons). If that names a later play, mend both in one `FIX`.

### Games from an older version
A saved game is read by today's rules, and its differences go out with the next request that changes
it. What's newly true of its earlier plays is an `AMEND`, even with a `PLAY`.

If a saved play has become illegal, that game's `SHOW`, `PLAY`, `DATE` and `LIMIT` get `ERR illegal`
until a `FIX` mends it. Meanwhile its notices and pitch counts stand, and requests about other games
work.

Nothing lists the saved games that are behind, so a finished one may stay behind for good. **A `LIMIT`
with a game's own numbers brings it up to date, or names the illegal play.**

## What's proved
The broker works out a game by replaying its saved codes. The rules for batters and pitches are proved
for each code, and those for corrections take the replay as the truth.

- **Every batter is counted.** A team's finished turns equal its batters out, on base, scored and
  left on base. Each code adds just the turns, outs and runs that it stands for, and each run that
  counts makes one `scored` notice. Two runners never share a base, and no run counts while one
  ahead is still on base.
- **Every pitch is counted.** It goes to the fielding team's pitcher, and in a dated game it counts
  once, on that date. A child's day total, and the rest that it earns, are as "Days and rest" says.
- **A tired arm is announced.** The pitch that takes the day's total to the game's warning number or
  limit makes a notice. So does first putting in a child who is owed rest or is already at either
  number, and so does every return at the limit. Those two numbers change only at the league's
  `LIMIT`.
- **Only the scorekeeper writes plays,** and they're saved as they were sent. The next play, a
  repeat and a fix of plays that exist are accepted unless a code is refused or a quota is passed,
  and a repeat changes no play.
- **Corrections reach everyone.** After an accepted `PLAY`, `FIX`, `DATE` or `LIMIT`, the game's
  unretracted notices are just those that its replay gives. The same goes for any other started game
  whose pitchers now bring other pitches or rest to it, unless it can't be replayed. A notice that's
  still true isn't retracted, and a false one is retracted for just those who got it, even if
  they've since unfollowed, muted it or been revoked.
- **A feed has what was asked for.** A new notice goes to just those who follow its topic and
  haven't muted its kind, and no mute stops an alert about an arm. A follow or a mute starts only
  when an approved person asks, and ends only when they ask or are revoked. A mute changes nobody
  else's feed. A feed is read in order with nothing skipped or repeated, and no command changes an
  earlier entry or whose feeds it's in.
- **Children are private.** Someone who isn't approved for a team gets only numbers in their feed
  about it. Someone with no part in a team or a game gets `ERR denied` for any request about it but
  `UNFOLLOW` and `UNMUTE`, whether or not it exists. `ROSTER` gives no other team's children, and
  `SHOW` lists a team's players only for those approved for it, the scorekeeper and the league.
- **Only the right people change things.** Only the league replaces a token, names or removes a
  coach, changes a scorekeeper, or sends `DATE` or `REST`. Only it or a team's coach approves or
  revokes someone, or renames a child. Nobody is ever taken off a roster.

The proofs start from a parsed request and a known caller, and end at the changed data, the reply or
the feed's lines. They show that every write goes through one function, and that the journal, which is
the record of all notices and retractions, stays consistent from an empty data folder on. They take it
on trust that data from an older version is consistent, and that the store's tables work. They say
nothing of a request that panics.

Two rules are also checked on every write: a notice is never dropped without a retraction, and the
journal is never rewritten.

## What's only tested
- **Scoring.** Only tests show that a replay applies each saved code in turn, which base a runner
  stops on, whose turn is next, the count of balls and strikes, and that `AP=` and `HP=` change the
  right team's pitcher. Which codes are refused is only tested too, apart from `SIDE`, `END` and a
  pitch with no moves.
- **Notices.** Apart from the alerts about an arm, only tests show which notices a play gives, about
  which child and of which kind. The same goes for every notice's words, its turn or `time`, whether
  it's an `AMEND`, and that none is sent twice. The order of a play's runs, and the half that
  `needs_rest` or an opening `near_limit` is marked with, are only tested too.
- **Seasons.** Only tests show that the games a request passes over need no correction, and so that
  the order of requests never matters.
- **Requests.** Only tests show that requests other than `ACCOUNT`, `TOKEN`, `PLAYER`, `RENAME`,
  `PLAY`, `FIX` and `LIMIT` are accepted when they should be, and that a rejected one changes
  nothing. They also cover parsing, dates, the spaces in a name, and that `GAME`, `DATE` and `REST`
  save what they're sent. The lines of `SHOW`, `ARMS` and the other listings are only tested too, as
  is a mended name in old notices.
- **Privacy.** Only tests show that nothing else in a reply depends on another team's children, and
  that a scorekeeper's replies don't depend on other games. They don't compare timing, and the
  feed's numbers do show how many notices the whole league has had (see "The feed").
- **The server.** Only tests show that `LOGIN` finds the right account, that a connection acts as
  that caller and is sent their feed, that a token's connections are limited, and that confirmed
  plays and mutes survive crashes and disk faults.

`stet prove` checks the proofs, and `stet test --scripts` runs the tests. Some compare random games and
seasons with slow, plain models, and some compare two leagues that differ only in a secret. test/run.py
runs 300 listeners, the largest game and a season of 1,000 games through the built server.

## The layout of src/
- **Baseball** is in codes, running, offense, batting_order, pitching and game, which gives news.
- **Notices** are made from a replay in notices, which also chooses between `NOTICE` and `AMEND`.
  corrections replays the games that a change bears on, membership decides who gets each entry, and
  feed and wording make the lines.
- **Days and rest** are in calendar, which puts games in order, rest, which has the steps, and arms,
  which files the pitches by day.
- **Stored data** is in state, which holds accounts, teams, games, arms and the journal.
- **A request** arrives in talk, and seats limits a token's connections. protocol parses it, and
  commands, queries or scoreboard answers it.
- **terms/** defines the words that those modules' claims use. None of it runs.
- **Tests** are filed by subject. main.tests and scenes/ run the real server on a simulated network
  and disk, and the others run in memory. The slow models are in season.tests and beliefs.tests.
