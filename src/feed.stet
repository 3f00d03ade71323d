// The lines that one person is sent, read from the journal. Nothing is queued for anyone, so a
// listener who is slow or offline costs nothing, and misses nothing.
part terms/feed

import ./journal { Entry }
import ./membership { Delivery }
import ./names { TeamId, UserId }
import ./notices { Notice }
import ./state { State }
import ./teams { Teams }
import ./wording

const page_size = 200

// The lines for the journal's entries up to number `through`.
pub data Page { text: Text, through: Int }

data Item { number: Int, entry: Entry, delivery: Delivery }

pub fn page(state: State, user: UserId, after: Int) -> Page {
  // **Pages.** A page has a line for each entry in this person's feed, up to where it says that it
  // got. It gets further whenever there's more.
  claim result.text == next_items(state, user, after).map(item => line(state, item)).join("")
  claim if state.is_valid() {
    every team: TeamId {
      every number: Int {
        if number > after and is_in_feed(state, user, team, number) {
          result.through > after
            and (number > result.through
              or next_items(state, user, after)
                .any(item => item.number == number and item.delivery is not :nothing))
        }
      }
    }
  }

  // The next page repeats none of them.
  claim if state.is_valid() {
    result.through >= after
      and every item in next_items(state, user, after) { item.number <= result.through }
  }

  // **Privacy.** An entry is put into words, and a child's name is looked up, only for someone who
  // is approved for its team.
  claim before wording.describe(notice, _) {
    not state.is_valid() or state.teams.is_approved(user, notice.team)
  }

  claim before Teams.player_name(_, team, _) {
    not state.is_valid() or state.teams.is_approved(user, team)
  }

  items = next_items(state, user, after)
  Page {
    text: items.map(item => line(state, item)).join(""),
    through: items.last()?.number else after,
  }
}

// The next entries of this person's teams, whether or not they're addressed to them.
fn next_items(state: State, user: UserId, after: Int) -> List<Item> {
  claim if state.journal.is_numbered() {
    every item in result { is_real(state, user, item) and item.number > after }
  }

  claim if state.journal.is_numbered() {
    every j in 0..result.size {
      every i in 0..j { result[i].number < result[j].number }
    }
  }

  claim if state.journal.is_numbered() {
    every team: TeamId {
      every number: Int {
        if number > after and is_in_feed(state, user, team, number) {
          result.any(item => item.number == number)
            or (result.size == page_size and result[page_size - 1].number < number)
        }
      }
    }
  }

  var items = gather(state, user, after)

  // Past the first `page_size`, there may be gaps where one team's entries were cut off.
  items.sort_by(item => item.number)
  spec all = items
  items.truncate(page_size)
  prove every number: Int {
    if holds_or_stops_before(all, number) {
      items.any(item => item.number == number)
        or (items.size == page_size and items[page_size - 1].number < number)
    }
  } by {
    first_page(all, number)
  }

  items
}

// Up to a page of entries from each team.
fn gather(state: State, user: UserId, after: Int) -> List<Item> {
  claim if state.journal.is_numbered() {
    every item in result { is_real(state, user, item) and item.number > after }
  }

  claim if state.journal.is_numbered() { result.all_distinct(item => item.number) }
  claim every team: TeamId {
    every number: Int {
      if number > after and is_in_feed(state, user, team, number) {
        holds_or_stops_before(result, number)
      }
    }
  }

  var items = List<Item>()
  memberships = state.teams.memberships_of(user)
  for done, (team, membership) in memberships {
    invariant if state.journal.is_numbered() {
      every item in items {
        any i in 0..done { memberships[i].0 == item.entry.notice.team }
      }
    }

    invariant every i in 0..done {
      every number: Int {
        if number > after and state.journal.entry(memberships[i].0, number) is not none {
          holds_or_stops_before(items, number)
        }
      }
    }

    entries = state.journal.entries_after(team, after, page_size)
    found = entries.map(((number, entry)) => Item {
      number,
      entry,
      delivery: membership.delivery(number, entry),
    })

    prove every number: Int {
      if number > after and state.journal.entry(team, number) is not none {
        holds_or_stops_before(found, number)
      }
    }

    items.append(found)
  }

  items
}

// Whether `page` would get any further.
pub fn has_more(state: State, user: UserId, after: Int) -> Bool {
  claim result or every team: TeamId {
    every number: Int { number <= after or not is_in_feed(state, user, team, number) }
  }

  state.teams.memberships_of(user)
    .any(((team, _)) => { not state.journal.entries_after(team, after, 1).is_empty() })
}

fn line(state: State, item: Item) -> Text {
  claim result.is_empty() == (item.delivery is :nothing)
  claim if item.delivery is not :nothing and item.entry.kind is :retraction(original) {
    result == "RETRACT {item.number} {original}\n"
      or result.starts_with("RETRACT {item.number} {original} ")
  }

  // Without the words, a line has nothing but numbers.
  claim if item.delivery is :number_only {
    if item.entry.kind is :retraction(original) {
      result == "RETRACT {item.number} {original}\n"
    } else {
      result == "WITHHELD {item.number}\n"
    }
  }

  Item { number, entry, delivery } = item
  match delivery {
    :nothing => ""
    :number_only if entry.kind is not :retraction(_) => "WITHHELD {number}\n"
    :number_only => "{heading(number, entry)}\n"
    :in_full =>
      "{heading(number, entry)} {entry.time} {wording.describe(entry.notice, state.teams)}\n"
  }
}

fn heading(number: Int, entry: Entry) -> Text {
  match entry.kind {
    :notice => "NOTICE {number}"
    :amendment => "AMEND {number}"
    :retraction(original) => "RETRACT {number} {original}"
  }
}
