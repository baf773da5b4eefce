// Turns complaints into a short list, with the most urgent item first.
import ./complaints { Complaint, Kind }

// Each first error is a topic, along with its repeats and its aftermath. So is each other kind.
pub data Topic { kind: Kind, error: Text }

pub data Item { key topic: Topic, complaints: List<Complaint> }

// Complaints that say the same thing.
pub data Repeats { subject: Text, complaints: List<Complaint> }

pub fn topic_of(complaint: Complaint) -> Topic {
  if complaint.kind.urgency != :error { return Topic { kind: complaint.kind, error: "" } }
  Topic { kind: complaint.kind, error: complaint.cause else complaint.subject }
}

fn group_topics(complaints: [Complaint]) -> List<Item> {
  claim every item in result {
    item.complaints.size > 0
      and item.complaints == complaints.filter(other => topic_of(other) == item.topic)
  }

  claim result.sum(item => item.complaints.size) == complaints.size
  claim every complaint in complaints { result.any(item => item.topic == topic_of(complaint)) }

  var items = Map<Topic, Item>()
  for at, complaint in complaints {
    invariant items.values().sum(item => item.complaints.size) == at
    invariant every done in complaints[..at] { items.has(topic_of(done)) }
    invariant every topic, item in items {
      item.topic == topic
        and item.complaints.size > 0
        and item.complaints == complaints[..at].filter(other => topic_of(other) == topic)
    }

    topic = topic_of(complaint)
    items.get_or_insert(topic, Item { topic, complaints: [] }).complaints.push(complaint)
  }

  items.values()
}

pub fn make_agenda(complaints: [Complaint]) -> List<Item> {
  // Each item holds exactly the complaints on its topic, so none is lost or counted twice.
  claim every item in result {
    item.complaints.size > 0
      and item.complaints == complaints.filter(other => topic_of(other) == item.topic)
  }

  claim result.sum(item => item.complaints.size) == complaints.size
  claim every complaint in complaints { result.any(item => item.topic == topic_of(complaint)) }

  // Nothing comes before something that's more urgent.
  claim every later in 0..result.size {
    every earlier in 0..later {
      Int(result[earlier].topic.kind.urgency) <= Int(result[later].topic.kind.urgency)
    }
  }

  // The kinds keep their order too, which puts LaTeX's errors before the bibliography's.
  claim every later in 0..result.size {
    every earlier in 0..later {
      Int(result[earlier].topic.kind) <= Int(result[later].topic.kind)
    }
  }

  // The list opens with the first error.
  claim if complaints.find_where(other => other.kind == :error) is some(first) {
    result.size > 0 and result[0].complaints.first() == complaints[first]
  }

  var items = group_topics(complaints)
  first_topic =
    complaints.find_where(other => other.kind == :error).map(at => topic_of(complaints[at]))
  items.sort_by(item => if item.topic == first_topic { -1 } else { Int(item.topic.kind) })
  items
}

// The boxes that stick out furthest come first. Anything else stays in the log's order.
pub fn group_repeats(complaints: [Complaint]) -> List<Repeats> {
  claim every group in result {
    group.complaints.size > 0
      and group.complaints == complaints.filter(other => other.subject == group.subject)
  }

  claim result.sum(group => group.complaints.size) == complaints.size
  claim every complaint in complaints { result.any(group => group.subject == complaint.subject) }

  groups = complaints.group_by(complaint => complaint.subject)
  proof sum_by_groups(complaints, complaint => complaint.subject, groups, _ => 1)
  var repeats = groups.map((subject, members) => Repeats { subject, complaints: members })
  prove repeats.sum(group => group.complaints.size) == complaints.size
  repeats.sort_by(group => -Int(group.worst_excess()))
  repeats
}

pub fn Repeats.worst_excess(self) -> u32 {
  @complaints.map(complaint => complaint.excess).max() else 0
}

pub fn Repeats.is_unfound(self) -> Bool { @complaints.any(it => it.is_unfound) }

pub fn Item.to_fix(self) -> List<Complaint> { @complaints.filter(it => it.cause is none) }

pub fn Item.aftermath(self) -> List<Complaint> {
  claim @to_fix().size + result.size == @complaints.size

  @complaints.filter(it => it.cause is not none)
}
