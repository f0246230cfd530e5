import lanepack { Op, Rewrite, Sequence }

type Jobs = Sequence<Text, Text>

fn jobs() -> Jobs {
  Jobs.of([Op { value: "cut", lanes: ["saw"] }, Op { value: "mix", lanes: ["vat"] }])
}

test "a rename's refusal names the lane at fault" {
  var jobs = jobs()
  expect jobs.rename_lane("sow", "laser") fails refusal
    and "{refusal}" == "no operation uses the lane sow, which was to be renamed"
  expect jobs.rename_lane("saw", "vat") fails refusal
    and "{refusal}" == "another lane already has the new name vat"
}

test "a stray space in a name can be seen" {
  var jobs = jobs()
  expect jobs.rename_lane("saw ", "laser") fails refusal and "{refusal}".contains(`"saw "`)
}

test "a rewrite's refusal names its position and the lane at fault" {
  var jobs = jobs()
  bake = Rewrite<Text, Text> {
    block: jobs.lane("saw"),
    ops: [Op { value: "bake", lanes: ["oven"] }],
  }

  expect jobs.rewrite([bake]) fails refusal
    and "{refusal}" == "rewrite 0: a replacement uses the lane oven, which its block doesn't"
}

type Track = drums | bass | keys

test "a refusal names a track" {
  var song = Sequence<Text, Track>.new()
  _ = song.append("groove", [:drums])
  expect song.rename_lane(:keys, :bass) fails refusal
    and "{refusal}" == "no operation uses the lane keys, which was to be renamed"
}

test "lanes that can't be printed have refusals to match on" {
  var sequence = Sequence<Text, Int?>.new()
  p = sequence.append("p", [1])
  expect sequence.rename_lane(2, 3) fails :unknown_lane(some(2))
  sequence.rename_lane(1, 3)
  expect sequence.get(p) == Op<Text, Int?> { value: "p", lanes: [3] }

  q = Rewrite<Text, Int?> { block: [p], ops: [Op { value: "q", lanes: [1] }] }
  expect sequence.rewrite([q]) fails :foreign_lane(0, some(1))
}

test "lanes that can't be printed work in the other calls too" {
  var sequence = Sequence<Text, Int?>.of([Op { value: "p", lanes: [none] }])
  q = sequence.append("q", [none, 1])
  (r, s) = (sequence.insert_before(q, "r", [1]), sequence.insert_after(q, "s", [1]))
  expect sequence.lane(1) == [r, q, s] and sequence.lanes().size == 2
  expect sequence.next(r, none) == q and sequence.previous(s, none) == q
  expect sequence.at(1, none) == q and sequence.position(q, none) == 1
  expect sequence.dependents(q) == [s] and sequence.extract(s) == sequence
  expect sequence.layers_by(lane => lane else -1)[0].map(op => op.value) == ["p", "r"]
  expect sequence.rename_lane(1, none) fails :name_taken(none)
  expect sequence.runs((_, op) => op.value >= "r") == [[r], [s]]

  _ = sequence.replace([q], [])
  _ = sequence.rewrite([Rewrite { block: [r], ops: [] }])
  sequence.retain((_, op) => op.lanes != [none])
  sequence.remove(s)
  expect sequence.size() == 0
}
