// The lines that one person is sent, read from the journal. Nothing is queued for anyone, so a
// listener who is slow or offline costs nothing, and misses nothing.
import ./journal { Entry }
import ./membership { Delivery }
import ./names { UserId }
import ./state { State }
import ./wording

const page_size = 200

// The lines for the journal's entries up to number `through`.
pub data Page { text: Text, through: Int }

data Item { number: Int, entry: Entry, delivery: Delivery }

pub fn page(state: State, user: UserId, after: Int) -> Page {
  var items = List<Item>()
  for (team, membership) in state.teams.memberships_of(user) {
    for (number, entry) in state.journal.entries_after(team, after, page_size) {
      items.push(Item { number, entry, delivery: membership.delivery(number, entry) })
    }
  }

  // Past the first `page_size`, there may be gaps where one team's entries were cut off.
  items.sort_by(item => item.number)
  items.truncate(page_size)
  Page {
    text: items.map(item => line(state, item)).join(""),
    through: items.last()?.number else after,
  }
}

// Whether `page` would get any further.
pub fn has_more(state: State, user: UserId, after: Int) -> Bool {
  state.teams.memberships_of(user)
    .any(((team, _)) => { not state.journal.entries_after(team, after, 1).is_empty() })
}

fn line(state: State, item: Item) -> Text {
  Item { number, entry, delivery } = item
  match delivery {
    :nothing => ""
    :number_only if entry.kind is not :retraction(_) => "WITHHELD {number}\n"
    :number_only => "{heading(number, entry)}\n"
    :in_full =>
      "{heading(number, entry)} {entry.time} {wording.describe(entry.notice, state.teams)}\n"
  }
}

fn heading(number: Int, entry: Entry) -> Text {
  match entry.kind {
    :notice => "NOTICE {number}"
    :amendment => "AMEND {number}"
    :retraction(original) => "RETRACT {number} {original}"
  }
}
