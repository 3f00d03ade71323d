// What's in a person's feed, and the lemmas about it.
part of feed

// Whether the team's entry with this number is one that this person is sent.
pub spec fn is_in_feed(state: State, user: UserId, team: TeamId, number: Int) -> Bool {
  state.journal.entry(team, number) is some(entry)
    and state.teams.membership(user, team).delivery(number, entry) is not :nothing
}

pub spec fn has_notice(state: State, user: UserId, number: Int, notice: Notice) -> Bool {
  state.journal.has_said(number, notice) and is_in_feed(state, user, notice.team, number)
}

pub spec fn has_retraction(state: State, user: UserId, number: Int, notice: Notice) -> Bool {
  any later: Int {
    later > number
      and state.journal.retracts(later, number, notice)
      and is_in_feed(state, user, notice.team, later)
  }
}

pub proof fn retraction_reaches(state: State, user: UserId, number: Int, notice: Notice) {
  claim if state.is_valid() and has_notice(state, user, number, notice) {
    has_retraction(state, user, number, notice) == not state.journal.stands(number, notice)
  }
}

pub spec fn keeps_the_past(before: State, after: State) -> Bool {
  every user: UserId {
    every team: TeamId {
      every number: Int {
        number > before.journal.last_number()
          or is_in_feed(after, user, team, number) == is_in_feed(before, user, team, number)
      }
    }
  }
}

pub spec fn goes_to_followers(before: State, after: State) -> Bool {
  every user: UserId {
    every number: Int {
      every notice: Notice {
        if number > before.journal.last_number() and after.journal.has_said(number, notice) {
          is_in_feed(after, user, notice.team, number)
            == before.teams.membership(user, notice.team).wants(notice.news)
        }
      }
    }
  }
}

proof fn first_page(all: [Item], number: Int) {
  require every j in 0..all.size {
    every i in 0..j { all[i].number <= all[j].number }
  }

  claim if all.count(item => item.number < number) >= page_size {
    all[page_size - 1].number < number
  }
}

spec fn is_real(state: State, user: UserId, item: Item) -> Bool {
  team = item.entry.notice.team
  state.journal.entry(team, item.number) == item.entry
    and item.delivery == state.teams.membership(user, team).delivery(item.number, item.entry)
}

spec fn holds_or_stops_before(items: [Item], number: Int) -> Bool {
  items.any(item => item.number == number) or items.count(item => item.number < number) >= page_size
}
