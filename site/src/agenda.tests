fn about(kind: Kind, subject: Str, excess: u32 = 0) -> Complaint {
  Complaint { kind, subject, excess }
}

test "errors come first in the log's order, however late and rare they are" {
  items = make_agenda([
    about(:overfull, "a"),
    about(:overfull, "a"),
    about(:citation, "b"),
    about(:error, "z"),
    about(:error, "y"),
    about(:error, "y"),
    Complaint { ..about(:error, "y"), cause: "z" },
  ])
  expect items.map(item => (item.topic.kind, item.topic.error, item.complaints.size))
    == [(:error, "z", 2), (:error, "y", 2), (:citation, "", 1), (:overfull, "", 2)]
}

test "repeats are counted, and the worst box comes first" {
  groups = group_repeats([
    about(:overfull, "a", excess: 5),
    about(:overfull, "b", excess: 1),
    about(:overfull, "b", excess: 9),
  ])
  expect groups.map(group => (group.subject, group.complaints.size)) == [("b", 2), ("a", 1)]
}

expect make_agenda([]).is_empty()
