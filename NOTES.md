# Notes

## Open questions about the spec
- **A correction for someone who is no longer approved.** The spec says both that it reaches them and
  that they can't follow the team's players. They get the number of the notice that was withdrawn,
  and no words about the child.
- **Is the league's pitch limit per game or per day?** It's taken to be one number, per game. A
  doubleheader starts again from zero, and there are no age bands or rest days.
- **Who approves people?** The league, and any coach whom the league has named for that team.

## Rules that must always hold
1. Every batter who has finished a turn is counted once: as out, on base, scored or left on base.
2. If a notice that I was sent turns out to be false, I'm told, even if I've since stopped following.
3. Only people approved for my child's team can follow my child, or be told anything about them.
4. Every pitch counts against the child who threw it, and the warning comes before the limit.
5. Only a game's scorekeeper can change it, and a play that's sent twice counts once.
6. A play that got OK is never lost, and its notices wait for me while I'm offline.
