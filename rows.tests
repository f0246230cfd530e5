import sim

test "a splice relinks the run and its two neighbors" {
  var rows = Rows<Text>.new()
  rows.insert("a", 0, [0, 1, 2, 3])
  rows.insert("b", 0, [2, 1])
  rows.splice("a", 1, 3, [7])
  expect rows.row("a") == [0, 7, 3]
  expect rows.link(0, "a") == Link { previous: none, next: 7 }
  expect rows.link(7, "a") == Link { previous: 0, next: 3 }
  expect rows.link(3, "a") == Link { previous: 7, next: none }
  expect not rows.uses(1, "a") and rows.link(1, "b") == Link { previous: 2, next: none }
}

test "a lane is forgotten when its last slot leaves" {
  var rows = Rows<Text>.new()
  rows.insert("a", 0, [4])
  expect rows.lanes() == ["a"]
  rows.splice("a", 0, 1, [])
  expect rows.lanes().is_empty() and rows.row("a").is_empty() and rows.links_of(4).is_empty()
}

// Whether a row can grow by this much without asking for memory.
fn Rows.has_room_for(edit self, lane: Lane, more: Size) -> Bool {
  edit row = @rows.get(lane) else return false
  sim.bytes_allocated(() => row.reserve(more)) == 0
}

test "a row that was long gives its room back" {
  var rows = Rows<Text>.new()
  rows.insert("a", 0, List.filled_by(1000, slot => Slot(slot)))
  rows.splice("a", 1, 1000, [])
  expect not rows.has_room_for("a", 100)
}
