// What happens during a run, and how the log words it.
import ./custody { Answer, Slots }
import ./elapsed
import ./message { MessageId, NodeId, Seconds }
import ./network { Reaction }
import ./plan { Node }
import ./radio { Fate }

pub data Event { time: Seconds, node: NodeId, action: Action }

pub type Action =
  | wrote(MessageId)
  | posted(MessageId)
  | offered(MessageId, to: NodeId, Fate)
  | considered(Answer, from: NodeId, is_known: Bool)
  | answered(Answer, to: NodeId, Fate)
  | heard(Answer, from: NodeId, is_copy_dropped: Bool)
  | queried(to: NodeId, Fate)
  | heard_query(from: NodeId)
  | replied(to: NodeId, Fate)
  | heard_reply(from: NodeId, is_pledge_released: Bool)
  | missed(from: NodeId)
  | crashed(until: Seconds)
  | restarted
  | resized(Slots)

// What the log tells of a node's reaction. `is_known` is whether it already had what was offered.
pub fn Action.of(reaction: Reaction, from: NodeId, is_known: Bool) -> Action {
  match reaction {
    :answered(answer, _) => :considered(answer, from, is_known)
    :heard(answer, is_copy_dropped) => :heard(answer, from, is_copy_dropped)
    :replied(_) => :heard_query(from)
    :heard_reply(is_pledge_released) => :heard_reply(from, is_pledge_released)
  }
}

pub fn Event.line(self, nodes: [Node]) -> Text {
  description = match @action {
    :wrote(id) => "is handed #{id} by its author"
    :posted(id) => "saves #{id}"
    :offered(id, to, fate) => "offers #{id} to {nodes[to].name}{describe_fate(fate)}"
    :considered(answer, from, is_known) => {
      "{verb_for_offer(answer, is_known)} #{answer.id()} from {nodes[from].name}"
    }
    :answered(answer, to, fate) => {
      "sends {nodes[to].name} its {noun_for(answer)} of #{answer.id()}{describe_fate(fate)}"
    }
    :heard(answer, from, is_copy_dropped) => {
      outcome = if is_copy_dropped { ", and drops its copy" } else { "" }
      "hears {nodes[from].name}'s {noun_for(answer)} of #{answer.id()}{outcome}"
    }
    :queried(to, fate) => "asks whether to keep a slot for {nodes[to].name}{describe_fate(fate)}"
    :heard_query(from) => "hears {nodes[from].name} ask whether to keep a slot"
    :replied(to, fate) => "sends {nodes[to].name} its reply{describe_fate(fate)}"
    :heard_reply(from, is_pledge_released) => {
      adverb = if is_pledge_released { "no longer" } else { "still" }
      "hears that {nodes[from].name} {adverb} needs the slot"
    }
    :missed(from) => "misses a transmission from {nodes[from].name}"
    :crashed(until) => "crashes, and is down until {elapsed.format(until)}"
    :restarted => "restarts"
    :resized(slots) => "now has {slots} slots"
  }

  "{elapsed.format(@time).pad_end(11)} {nodes[@node].name} {description}"
}

table verb_for_offer(answer: Answer, is_known: Bool) -> Str {
  :saved(_, _)  | false => "saves"
  :saved(_, _)  | true  => "already holds"
  :delivered(_) | false => "receives"
  :delivered(_) | true  => "has already received"
  :no_room(_)   | _     => "has no room for"
}

fn noun_for(answer: Answer) -> Str {
  if answer is :no_room(_) { "refusal" } else { "acknowledgment" }
}

fn describe_fate(fate: Fate) -> Text {
  match fate {
    :out_of_contact => " (out of contact)"
    :lost => " (lost)"
    :carried(delay, repeat_after) => {
      var text = if delay > 0 { " (delayed {elapsed.format(delay)})" } else { "" }
      if repeat_after is some(wait) { text.add(" (repeated {elapsed.format(wait)} later)") }
      text
    }
  }
}

expect describe_fate(:carried(0, none)) == "" and describe_fate(:lost) == " (lost)"
expect describe_fate(:out_of_contact) == " (out of contact)"
expect verb_for_offer(:saved(1, 1), true) == "already holds"
expect verb_for_offer(:delivered(1), true) == "has already received"
expect describe_fate(:carried(5, 60)) == " (delayed 5s) (repeated 1m later)"
