import sim

test "a splice relinks the batch and its two neighbors" {
  var rows = Rows<Text>.new()
  rows.insert("a", 0, [0, 1, 2, 3])
  rows.insert("b", 0, [2, 1])
  rows.splice("a", 1, 3, [7])
  expect rows.row("a") == [0, 7, 3]
  expect rows.link(0, "a") == Link { previous: none, next: 7 }
  expect rows.link(7, "a") == Link { previous: 0, next: 3 }
  expect rows.link(3, "a") == Link { previous: 7, next: none }
  expect not rows.uses(1, "a") and rows.link(1, "b") == Link { previous: 2, next: none }
}

test "a lane is forgotten when its last slot leaves" {
  var rows = Rows<Text>.new()
  rows.insert("a", 0, [4])
  expect rows.lanes() == ["a"]
  rows.splice("a", 0, 1, [])
  expect rows.lanes().is_empty() and rows.row("a").is_empty() and rows.links_of(4).is_empty()
}

test "a renamed lane takes its row and its links with it" {
  var rows = Rows<Text>.new()
  rows.insert("a", 0, [0, 1, 2])
  rows.insert("b", 0, [3, 1])
  rows.rename("a", "x")
  expect rows.lanes().sorted() == ["b", "x"] and rows.row("x") == [0, 1, 2]
  expect rows.link(1, "x") == Link { previous: 0, next: 2 }
  expect rows.row("a").is_empty() and [0, 1, 2].all(slot => not rows.uses(slot, "a"))
  expect rows.row("b") == [3, 1] and rows.link(1, "b") == Link { previous: 3, next: none }
}

// Whether a row can grow by this much without asking for memory.
fn Rows.has_room_for(edit self, lane: Lane, more: Size) -> Bool {
  edit row = @rows.get(lane) else return false
  sim.bytes_allocated(() => row.slots.reserve(more)) == 0
}

test "a row that was long gives its room back" {
  var rows = Rows<Text>.new()
  rows.insert("a", 0, List.filled_by(1000, slot => Slot(slot)))
  rows.splice("a", 1, 1000, [])
  expect not rows.has_room_for("a", 100)
}

type Resize = grow(u8) | keep_first(u8) | keep_last(u8) | pop(u8)

// A copy of a List has no spare room, so tests/memory.tests can't see what a row keeps.
test "a row's spare room is in proportion to its size, whatever it has been" (steps: List<Resize>) {
  var rows = Rows<Text>.new(), used: Slot = 0
  for step in steps.first_items(12) {
    size = rows.row("a").size
    match step {
      :grow(count) => {
        rows.insert("a", size, List.filled_by(count, at => Slot(used + at)))
        used += count
      }
      :keep_first(count) => rows.splice("a", min(Int(count), size), size, [])
      :keep_last(count) => rows.splice("a", 0, max(size - count, 0), [])
      :pop(count) => for end in reverse max(size - count, 0)..size {
        rows.splice("a", end, end + 1, [])
      }
    }
  }

  expect not rows.has_room_for("a", 8 * rows.row("a").size + 32)
}
