// How long one peer has kept a node's mail waiting, by being silent or full.
//
// A node guesses that a stall will go on for as long again as it has lasted, so one missed contact
// doesn't send a message the long way round.
//
// A stall can keep mail from being offered, so it mustn't take an acceptance to end one. A silence
// ends when the peer is heard from, and any stall is over once it has been left untried for long.
import ./bypass { Guess }
import ./message { MessageId, Seconds }

// One offer to a peer, and the next second in which there could be another.
pub data Attempt { id: MessageId, is_urgent: Bool, time: Seconds, next_chance: Seconds }

// A run of offers to one peer. It's timed from `since`, which needn't be its first offer.
data Run { since: Seconds, latest: Seconds, next_chance: Seconds, count: Int = 0 }

fn Run.new(since: Seconds) -> Run { Run { since, latest: since, next_chance: since } }
fn Run.length(self) -> Seconds { @latest - @since }

fn Run.add(edit self, attempt: Attempt) {
  @latest = attempt.time
  @next_chance = attempt.next_chance
  @count += 1
}

// Whether its guess has run out, and a chance to make another offer has gone by.
fn Run.is_over(self, now: Seconds) -> Bool { now > max(@latest + @length(), @next_chance) }

// The offers that a peer hasn't accepted, less any silences that have ended.
data Stall {
  offers: Run,
  as_of_refusal: Run? = none,  // what `offers` was when the peer last refused one
}

fn Stall.new(now: Seconds) -> Stall { Stall { offers: Run.new(now) } }

fn Stall.is_in(self, silence: Run?) -> Bool { silence is some(run) and @offers.latest >= run.since }

// A stall that was nothing but a silence begins again, if that has ended.
fn Stall.add(edit self, attempt: Attempt, silence: Run?) {
  if @as_of_refusal is none and not @is_in(silence) { @offers = Run.new(attempt.time) }
  @offers.add(attempt)
}

// Takes a silence that has ended out of the stall's length, by timing the stall from that much
// later. If the peer goes on refusing, the time in which it was silent then doesn't count as full.
fn Stall.leave_out(edit self, silence: Run) {
  if @is_in(silence) {
    @offers.since += @offers.latest - max(@offers.since, silence.since)
  }
}

// How long it has lasted, or none if it's over. Unless the peer is silent, only refusals count.
fn Stall.length(self, silence: Run?, now: Seconds) -> Seconds? {
  if @is_in(silence) { return @offers.length() }
  refused = try @as_of_refusal
  if refused.is_over(now) and now > @offers.next_chance { none } else { refused.length() }
}

// Which offers a stall counts. Urgent mail has one of its own, since a peer with a reserve may have
// room for that while it refuses the rest.
type Scope = all_mail | urgent_mail

fn Scope.covers(self, attempt: Attempt) -> Bool { self is :all_mail or attempt.is_urgent }

pub type Stalls {
  last_heard: Seconds? = none,
  unanswered: Run? = none,  // the offers since then
  // The rest goes back to when the peer last accepted a message.
  unaccepted: Map<Scope, Stall> = Map(),
  tried: Set<MessageId> = Set(),            // the messages that it has been offered
  pub readonly is_reserving: Bool = false,  // whether it has refused any, and has a reserve
}

pub fn Stalls.new() -> Stalls { Stalls {} }

pub spec fn Stalls.has_silence(self) -> Bool { @unanswered is not none }

// The peer's silence, unless that's over.
fn Stalls.silence(self, now: Seconds) -> Run? {
  run = try @unanswered
  if run.is_over(now) { none } else { run }
}

// `carried` is any guess at this peer that the message carries. A new silence counts from the
// beginning of that one, so that guesses keep growing even if nodes keep crashing.
//
// A stall that's over is dropped for new mail, but goes on for a message that it has already kept
// waiting. Otherwise two dead relays could take turns as the best way, and neither be gone round.
pub fn Stalls.note_offer_sent(edit self, attempt: Attempt, carried: Guess?) {
  now = attempt.time
  if @tried.add(attempt.id) { @drop_what_is_over(now) }

  for scope in Scope.all {
    if scope.covers(attempt) {
      @unaccepted.get_or_insert(scope, Stall.new(now)).add(attempt, @unanswered)
    }
  }

  var since = carried?.since else now
  if @last_heard is some(time) and time >= since { since = now }
  var silence = @unanswered else Run.new(since)
  silence.add(attempt)
  @unanswered = silence
}

fn Stalls.drop_what_is_over(edit self, now: Seconds) {
  silence = @silence(now)
  if silence is none { @end_silence() }
  @unaccepted.retain((_, stall) => stall.length(silence, now) is not none)
}

fn Stalls.end_silence(edit self) {
  silence = @unanswered.take() else return
  for _, edit stall in @unaccepted { stall.leave_out(silence) }
}

pub fn Stalls.unanswered_count(self, now: Seconds) -> Int { @silence(now)?.count else 0 }

pub fn Stalls.note_heard(edit self, now: Seconds) {
  @last_heard = now
  @end_silence()
}

// A refusal is taken to answer the latest offer, however late it comes.
pub fn Stalls.note_refused_by_peer(edit self, has_reserve: Bool) {
  if has_reserve { @is_reserving = true }
  latest = @unaccepted.get(:all_mail)?.offers.latest else return
  for _, edit stall in @unaccepted {
    if stall.offers.latest == latest { stall.as_of_refusal = stall.offers }
  }
}

pub fn Stalls.note_accepted_by_peer(edit self) {
  @unaccepted.clear()
  @tried.clear()
  @is_reserving = false
}

// How long the peer has kept mail waiting. If it has a reserve, its refusals of routine mail say
// nothing of its room for urgent mail. Its silence counts for both.
pub fn Stalls.wait(self, is_urgent: Bool, now: Seconds) -> Seconds? {
  stall = try @unaccepted.get(:all_mail)
  silence = @silence(now)
  if not is_urgent or not @is_reserving { return stall.length(silence, now) }
  urgent = @unaccepted.get(:urgent_mail)?.length(silence, now)
  [urgent, silence?.length()].filter_map(length => length).max()
}

// A silence has to be this many times longer than a node's patience for its guess to be firm. A
// larger number would make jams on a lossy radio rarer, and mail slower to get round a dead relay.
const firmness = 8

// The guess at a peer that has missed more offers in a row than the node has patience for.
pub fn Stalls.guess(self, patience: Int, now: Seconds) -> Guess? {
  silence = try @silence(now)
  if silence.count <= patience { return none }
  Guess {
    since: silence.since,
    until: now + silence.length(),
    is_firm: silence.count > firmness * patience,
  }
}
