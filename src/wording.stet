// Puts a notice into words: one for a program to match on, and then a sentence for a person.
import ./calendar
import ./codes { Finish, Outcome }
import ./news { Deed, News }
import ./notices { Notice }
import ./teams { Teams }

pub fn describe(notice: Notice, league: Teams) -> Text {
  Notice { game, team, half, news, occurrence, running_for } = notice
  sentence = match news {
    :player(jersey, deed) => "#{jersey} {league.player_name(team, jersey)} {deed_phrase(deed)}"
    :lead(ours, theirs) => "{team} {standing(ours, theirs, "lead", "trail", "are tied")}"
    :final(ours, theirs) => "{team} {standing(ours, theirs, "win", "lose", "tie")}"
  }

  when = half?.text() else "game over"
  repeat = if occurrence > 1 { ", time {occurrence}" } else { "" }
  stand_in = if running_for is some(batter) { ", running for #{batter}" } else { "" }
  "{game} {team} {news.kind().name} ({when}{repeat}) {sentence}{stand_in}"
}

fn standing(ours: Int, theirs: Int, ahead: Str, behind: Str, level: Str) -> Text {
  verb = if ours > theirs { ahead } else if ours < theirs { behind } else { level }
  "{verb} {ours}-{theirs}"
}

fn deed_phrase(deed: Deed) -> Text {
  match deed {
    :due_up => "is due to lead off after this half"
    :on_deck => "is on deck"
    :at_bat => "is up to bat"
    :batted(outcome, finish) => "{outcome_phrase(outcome)}{aftermath(outcome, finish)}"
    :scored => "scores"
    :out_on_bases => "is out on the bases"
    :pitching => "is pitching"
    :near_limit(thrown, limit) => "has thrown {thrown} of {limit} pitches"
    :at_limit(limit) => "has reached the limit of {limit} pitches"
    :needs_rest(back) => "needs rest, and can't pitch until {calendar.day_text(back)}"
  }
}

table outcome_phrase(outcome: Outcome) -> Str {
  :single          => "singles"
  :double          => "doubles"
  :triple          => "triples"
  :home_run        => "hits a home run"
  :walk            => "walks"
  :hit_by_pitch    => "is hit by a pitch"
  :error           => "reaches on an error"
  :fielders_choice => "reaches on a fielder's choice"
  :strikeout       => "strikes out"
  :ground_out      => "grounds out"
  :fly_out         => "flies out"
}

fn aftermath(outcome: Outcome, finish: Finish) -> Text {
  if finish == outcome.finish { return "" }
  match finish {
    :out => ", and is out on the bases"
    // Only a third out leaves a home run's batter on base, and the base then means nothing.
    :base(_) if outcome is :home_run => ", but the run doesn't count"
    :base(base) => ", and gets to {["first", "second", "third"][base - 1]}"
    :home => ", and scores"
  }
}
