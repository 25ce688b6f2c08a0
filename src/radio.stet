// Decides what becomes of each transmission. Nodes never see any of this.
import random { Rng }
import ./faults { Faults }
import ./message { NodeId, Seconds }
import ./timetable { Timetable, Window }

pub type Fate = out_of_contact | lost | carried(delay: Seconds, repeat_after: Seconds?)

// How many transmissions there have been, and how many met each fault.
pub data Tally {
  sent: Int = 0,
  out_of_contact: Int = 0,
  lost: Int = 0,
  delayed: Int = 0,
  repeated: Int = 0,
}

// A contact as it was planned, and when it really ends.
data Session { planned: Window, end: Seconds }

pub type Radio {
  faults: Faults,
  rng: Rng,
  latest_sessions: Map<(NodeId, NodeId), Session> = Map(),
  pub readonly tally: Tally = Tally {},
}

pub fn Radio.new(faults: Faults, take rng: Rng) -> Radio { Radio { faults, rng } }

pub fn Radio.carry(
  edit self,
  timetable: Timetable,
  from: NodeId,
  to: NodeId,
  now: Seconds,
) -> Fate {
  @tally.sent += 1
  if not @is_in_contact(timetable, from, to, now) {
    @tally.out_of_contact += 1
    return :out_of_contact
  }

  if @rng.chance(@faults.loss) {
    @tally.lost += 1
    return :lost
  }

  delay = @faults.delays.draw(edit @rng)
  repeat_after = @faults.repeats.draw(edit @rng)
  if delay is not none { @tally.delayed += 1 }
  if repeat_after is not none { @tally.repeated += 1 }
  :carried(delay else 0, repeat_after)
}

// A contact is cut for both of its ends at once, at any of its seconds. If that's the first, the
// contact is missed altogether.
fn Radio.is_in_contact(
  edit self,
  timetable: Timetable,
  a: NodeId,
  b: NodeId,
  now: Seconds,
) -> Bool {
  planned = timetable.open_window(a, b, now) else return false
  pair = (min(a, b), max(a, b))
  if @latest_sessions.get(pair)?.planned != planned {
    is_cut = @rng.chance(@faults.cuts)
    end = if is_cut { @rng.between(planned.start, planned.end - 1) } else { planned.end }
    @latest_sessions[pair] = Session { planned, end }
  }

  now < @latest_sessions[pair].end
}
