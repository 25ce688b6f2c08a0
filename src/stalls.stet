// How long one peer has kept a node's mail waiting, by being silent or full.
//
// A node guesses that a stall will go on for as long again as it has lasted, so one missed contact
// doesn't send a message the long way round.
//
// A stall can keep mail from being offered, so it mustn't take an acceptance to end one. A silence
// ends when the peer is heard from, and any stall is over once it has been left untried for long.
import ./bypass { Guess }
import ./message { MessageId, Seconds }

// One offer to a peer, and the next second in which there could be another.
pub data Attempt { id: MessageId, is_urgent: Bool, time: Seconds, next_chance: Seconds }

// A run of offers to one peer.
data Run { first: Seconds, latest: Seconds, next_chance: Seconds, count: Int = 0 }

fn Run.new(first: Seconds) -> Run { Run { first, latest: first, next_chance: first } }
fn Run.length(self) -> Seconds { @latest - @first }

fn Run.add(edit self, attempt: Attempt) {
  @latest = attempt.time
  @next_chance = attempt.next_chance
  @count += 1
}

// Whether its guess has run out, and a chance to make another offer has gone by.
fn Run.is_over(self, now: Seconds) -> Bool { now > max(@latest + @length(), @next_chance) }

// The offers that a peer hasn't accepted, less any silences that have ended.
data Stall {
  offers: Run,
  refused: Run? = none,  // those as far as the latest that it refused
}

fn Stall.new(first: Seconds) -> Stall { Stall { offers: Run.new(first) } }

fn Stall.is_in(self, silence: Run?) -> Bool { silence is some(run) and @offers.latest >= run.first }

// A stall that was nothing but a silence begins again, if that has ended.
fn Stall.add(edit self, attempt: Attempt, silence: Run?) {
  if @refused is none and not @is_in(silence) { @offers = Run.new(attempt.time) }
  @offers.add(attempt)
}

fn Stall.leave_out(edit self, silence: Run) {
  if @is_in(silence) {
    @offers.first += @offers.latest - max(@offers.first, silence.first)
  }
}

// How long it has lasted, or none if it's over. Unless the peer is silent, only refusals count.
fn Stall.length(self, silence: Run?, now: Seconds) -> Seconds? {
  if @is_in(silence) { return @offers.length() }
  refused = try @refused
  if refused.is_over(now) and now > @offers.next_chance { none } else { refused.length() }
}

pub type Stalls {
  last_heard: Seconds? = none,
  unanswered: Run? = none,  // the offers since then
  unaccepted: Stall? = none,
  urgent: Stall? = none,                    // the urgent offers among the unaccepted
  pub readonly is_reserving: Bool = false,  // whether the peer is refusing mail, and has a reserve
  tried: Set<MessageId> = Set(),            // what it was offered since it last accepted any
}

pub fn Stalls.new() -> Stalls { Stalls {} }

pub spec fn Stalls.has_silence(self) -> Bool { @unanswered is not none }

// The peer's silence, unless that's over.
fn Stalls.silence(self, now: Seconds) -> Run? {
  run = try @unanswered
  if run.is_over(now) { none } else { run }
}

// `carried` is any guess at this peer that the message carries. A new silence counts from the
// beginning of that one, so that guesses keep growing even if nodes keep crashing.
//
// A stall that's over is dropped for new mail, but goes on for a message that it has already kept
// waiting. Otherwise two dead relays could take turns as the best way, and neither be gone round.
pub fn Stalls.note_offered(edit self, attempt: Attempt, carried: Guess?) {
  now = attempt.time
  if @tried.add(attempt.id) { @drop_what_is_over(now) }

  if @unaccepted is none { @unaccepted = Stall.new(now) }
  if edit @unaccepted is some(stall) { stall.add(attempt, @unanswered) }
  if attempt.is_urgent {
    if @urgent is none { @urgent = Stall.new(now) }
    if edit @urgent is some(stall) { stall.add(attempt, @unanswered) }
  }

  var since = carried?.since else now
  if @last_heard is some(time) and time >= since { since = now }
  var silence = @unanswered else Run.new(since)
  silence.add(attempt)
  @unanswered = silence
}

fn Stalls.drop_what_is_over(edit self, now: Seconds) {
  silence = @silence(now)
  if silence is none { @end_silence() }
  if @unaccepted?.length(silence, now) is none { @unaccepted = none }
  if @urgent?.length(silence, now) is none { @urgent = none }
}

fn Stalls.end_silence(edit self) {
  silence = @unanswered.take() else return
  if edit @unaccepted is some(stall) { stall.leave_out(silence) }
  if edit @urgent is some(stall) { stall.leave_out(silence) }
}

pub fn Stalls.unanswered_count(self, now: Seconds) -> Int { @silence(now)?.count else 0 }

pub fn Stalls.note_heard(edit self, now: Seconds) {
  @last_heard = now
  @end_silence()
}

// A refusal is taken to answer the latest offer, however late it comes.
pub fn Stalls.note_refused(edit self, has_reserve: Bool) {
  if has_reserve { @is_reserving = true }
  edit stall = @unaccepted else return
  stall.refused = stall.offers
  if edit @urgent is some(urgent) and urgent.offers.latest == stall.offers.latest {
    urgent.refused = urgent.offers
  }
}

pub fn Stalls.note_accepted(edit self) {
  self = Stalls { last_heard: @last_heard, unanswered: @unanswered }
}

// How long the peer has kept mail waiting. If it has a reserve, its refusals of routine mail say
// nothing of its room for urgent mail. Its silence counts for both.
pub fn Stalls.wait(self, is_urgent: Bool, now: Seconds) -> Seconds? {
  stall = try @unaccepted
  silence = @silence(now)
  if not is_urgent or not @is_reserving { return stall.length(silence, now) }
  [@urgent?.length(silence, now), silence?.length()].filter_map(length => length).max()
}

// A silence has to be this many times longer than a node's patience for its guess to be firm. A
// larger number would make jams on a lossy radio rarer, and mail slower to get round a dead relay.
const firmness = 8

// The guess at a peer that has missed more offers in a row than the node has patience for.
pub fn Stalls.guess(self, patience: Int, now: Seconds) -> Guess? {
  silence = try @silence(now)
  if silence.count <= patience { return none }
  Guess {
    since: silence.first,
    until: now + silence.length(),
    is_firm: silence.count > firmness * patience,
  }
}
