// One person's standing with one team: whether they're approved, what they follow, and what they've
// muted. This alone decides what they're sent.
import server/store
import ./journal { Entry }
import ./names { Jersey }
import ./news { News, NewsKind, RoutineKind }
import ./rejection { Rejection }

// These count those that have ended too.
const max_follows = 1_000
const max_mutes = 1_000

pub type Role = family | coach

pub type Topic = player(Jersey) | lead | pitching

fn Topic.includes(self, news: News) -> Bool {
  match self {
    :player(followed) => news is :player(jersey, _) and jersey == followed
    :lead => news is :lead(_, _) | :final(_, _)
    :pitching => news.kind().is_alert()
  }
}

// The stretch of the journal in which a topic was followed, or a kind was muted. It's kept after it
// ends, since it says who was sent a notice from that stretch, and so who gets its retraction.
data Stretch<T> { subject: T, after: Int, through: Int? = none }

fn Stretch.is_open(self) -> Bool { @through is none }

fn Stretch.covers(self, number: Int) -> Bool {
  @after < number and number <= (@through else number)
}

fn Stretch.ended<T: Copy>(self, now: Int) -> Stretch<T> {
  Stretch { ..self, through: @through else now }
}

spec fn Stretch.is_as_of(self, now: Int) -> Bool { @after <= now and (@through else now) <= now }

// In a data folder, a follow's subject is named `topic`, and a mute's is named `kind`.
trait Subject { const saved_name: Str }

Topic is Subject { saved_name = "topic" }
NewsKind is Subject { saved_name = "kind" }
Stretch<T: Subject + store.Row> is store.Row { subject as T.saved_name }

// The role is none for someone who isn't approved.
pub type Membership {
  pub readonly role: Role? = none,
  follows: List<Stretch<Topic>> = [],
  mutes: List<Stretch<RoutineKind>> = [],
}
  // **Following.** Someone who isn't approved follows nothing.
  claim @role is not none or @follows.all(follow => follow.through is not none)

pub Membership is store.Row

pub fn Membership.new() -> Membership { Membership {} }

pub fn Membership.is_approved(self) -> Bool { @role is not none }

pub fn Membership.topics(self) -> List<Topic> {
  @follows.filter(follow => follow.is_open()).map(follow => follow.subject)
}

pub fn Membership.muted_kinds(self) -> List<RoutineKind> {
  @mutes.filter(mute => mute.is_open()).map(mute => mute.subject)
}

// Whether the notice with this number was, or will be, addressed to this person.
pub fn Membership.is_addressed(self, number: Int, news: News) -> Bool {
  @follows.any(follow => follow.covers(number) and follow.subject.includes(news))
    and not @mutes.any(mute => mute.covers(number) and mute.subject == news.kind())
}

// ## Changes
// In each of these, `now` is the number of the journal's last entry.

// No change affects who the notices up to now were addressed to.
pub spec fn keeps_the_past(before: Membership, after: Membership, now: Int) -> Bool {
  every number: Int {
    every news: News {
      number > now or after.is_addressed(number, news) == before.is_addressed(number, news)
    }
  }
}

// No follow or mute starts or ends at an entry that's still to come.
pub spec fn Membership.is_as_of(self, now: Int) -> Bool {
  @follows.all(follow => follow.is_as_of(now)) and @mutes.all(mute => mute.is_as_of(now))
}

pub spec fn same_follows_but(before: Membership, after: Membership, topic: Topic) -> Bool {
  every other: Topic {
    other == topic or after.is_following(other) == before.is_following(other)
  }
}

pub spec fn same_mutes_but(before: Membership, after: Membership, kind: NewsKind) -> Bool {
  every other: NewsKind {
    other == kind or after.is_muting(other) == before.is_muting(other)
  }
}

pub fn Membership.set_role(edit self, role: Role?, now: Int) {
  claim @role == role
  claim every topic: Topic {
    @is_following(topic) == (role is not none and old @is_following(topic))
  }

  claim every kind: NewsKind {
    @is_muting(kind) == (role is not none and old @is_muting(kind))
  }

  claim keeps_the_past(old self, self, now)
  claim if old @is_as_of(now) { @is_as_of(now) }

  if role is none {
    @follows = @follows.map(follow => follow.ended(now))
    @mutes = @mutes.map(mute => mute.ended(now))
  }

  @role = role
}

pub fn Membership.follow(edit self, topic: Topic, now: Int) {
  claim succeeds
    == (old @is_approved() and (old @is_following(topic) or old @follows.size < max_follows))
  claim if succeeds { @is_following(topic) }
  claim @role == old @role and @mutes == old @mutes and same_follows_but(old self, self, topic)
  claim keeps_the_past(old self, self, now)
  claim if old @is_as_of(now) { @is_as_of(now) }

  if not @is_approved() { fail Rejection.denied }
  if @is_following(topic) { return }
  if @follows.size >= max_follows { fail Rejection.full }
  @follows.push(Stretch { subject: topic, after: now })
}

pub fn Membership.unfollow(edit self, topic: Topic, now: Int) {
  claim not @is_following(topic)
  claim @role == old @role and @mutes == old @mutes and same_follows_but(old self, self, topic)
  claim keeps_the_past(old self, self, now)
  claim if old @is_as_of(now) { @is_as_of(now) }

  @follows =
    @follows.map(follow => if follow.subject == topic { follow.ended(now) } else { follow })
}

pub fn Membership.is_following(self, topic: Topic) -> Bool {
  @follows.any(follow => follow.is_open() and follow.subject == topic)
}

pub fn Membership.mute(edit self, kind: RoutineKind, now: Int) {
  claim succeeds == (old @is_approved() and (old @is_muting(kind) or old @mutes.size < max_mutes))
  claim if succeeds { @is_muting(kind) }
  claim if old @is_muting(kind) { self == old self }
  claim @role == old @role and @follows == old @follows and same_mutes_but(old self, self, kind)
  claim keeps_the_past(old self, self, now)
  claim if old @is_as_of(now) { @is_as_of(now) }

  if not @is_approved() { fail Rejection.denied }
  if @is_muting(kind) { return }
  if @mutes.size >= max_mutes { fail Rejection.full }
  @mutes.push(Stretch { subject: kind, after: now })
}

pub fn Membership.unmute(edit self, kind: RoutineKind, now: Int) {
  claim not @is_muting(kind)
  claim @role == old @role and @follows == old @follows and same_mutes_but(old self, self, kind)
  claim keeps_the_past(old self, self, now)
  claim if old @is_as_of(now) { @is_as_of(now) }

  @mutes = @mutes.map(mute => if mute.subject == kind { mute.ended(now) } else { mute })
}

pub fn Membership.is_muting(self, kind: NewsKind) -> Bool {
  @mutes.any(mute => mute.is_open() and mute.subject == kind)
}

// ## Delivery

pub type Delivery = nothing | number_only | in_full

pub fn Membership.delivery(self, number: Int, entry: Entry) -> Delivery {
  // A notice goes to those who were following its topic when it was made and hadn't muted its
  // kind, and to nobody else.
  claim if entry.kind is not :retraction(_) {
    (result is not :nothing) == @is_addressed(number, entry.notice.news)
  }

  // **Privacy.** Only someone who is approved now is told what an entry says.
  claim if result is not :nothing { (result is :in_full) == (@role is not none) }

  addressed_at = if entry.kind is :retraction(original) { original } else { number }
  if not @is_addressed(addressed_at, entry.notice.news) { return :nothing }
  if @is_approved() { :in_full } else { :number_only }
}

// **Later notices.** A notice that's still to come is addressed to just those who follow its topic
// now and haven't muted its kind. So none is addressed to someone whose approval has been taken
// back.
pub proof fn later_notices_go_to_followers(
  membership: Membership,
  now: Int,
  number: Int,
  news: News,
) {
  require membership.is_as_of(now) and number > now

  claim membership.is_addressed(number, news) == membership.wants(news)
  claim if membership.role is none { not membership.is_addressed(number, news) }
}

// An alert about a pitcher's arm is wanted whatever has been muted.
pub spec fn Membership.wants(self, news: News) -> Bool {
  match news {
    :player(jersey, :near_limit(_, _) | :at_limit(_) | :needs_rest(_)) =>
      @is_following(:player(jersey)) or @is_following(:pitching)
    :player(jersey, _) => @is_following(:player(jersey)) and not @is_muting(news.kind())
    :lead(_, _) | :final(_, _) => @is_following(:lead) and not @is_muting(news.kind())
  }
}

// **Retractions.** A retraction goes to exactly the people whom its notice went to, whatever they
// have followed, unfollowed or muted since, and whether or not they're still approved.
pub proof fn retraction_follows_notice(
  then: Membership,
  later: Membership,
  sent: Int,
  entry: Entry,
  number: Int,
  retraction: Entry,
) {
  require keeps_the_past(then, later, sent)
  require entry.kind is not :retraction(_)
  require retraction.kind == :retraction(sent) and retraction.notice == entry.notice

  claim (later.delivery(number, retraction) is :nothing) == (then.delivery(sent, entry) is :nothing)
}
