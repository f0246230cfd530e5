import lanepack { Id }
import ./helpers { packed, start, values }

fn runs_without(words: Str, rejected: Str) -> List<Text> {
  sequence = start(words)
  sequence.runs((_, op) => not rejected.words().has(op.value)).map(run => values(sequence, run))
}

expect runs_without("p(a,b) q(b,c) r(a) s(a,b)", "") == ["p r", "q", "s"]
expect runs_without("p(a,b) q(b,c) r(a) s(a,b)", "p q r s").is_empty()
expect runs_without("", "").is_empty()

// A run goes on along its other lanes when one of them has been cut off.
expect runs_without("p(a,b) q(a) r(b) s(b) t(a,b)", "q") == ["p r s", "t"]

// A lane that's named twice is occupied once.
expect runs_without("p(a,a) q(a,a)", "") == ["p q"]

test "a rejected operation ends a run, and so does one that brings in another lane" {
  runs = runs_without("h(a) i(a) j(a,b) k(b) l(b,a) m(a) n(a) o(b) p(b,c) q(c)", "m")
  expect runs[..2] == ["h i", "j k l o"] and runs[2..].sorted() == ["n", "p q"]
}

data Stop { at: Text }

test "finding runs fails as its test does" {
  sequence = start("p(a,b) q(b,c) r(a) s(a,b)")
  expect sequence.runs((_, op) => if op.value == "q" {
    fail Stop { at: op.value }
  } else {
    true
  }) fails Stop { at: "q" }
}

test "runs asks about each operation once, layer by layer, and goes by each answer" {
  sequence = packed("a1 a2 a3 a4 b1 b2")
  var asked = List<Id>()
  runs = sequence.runs((id, op) => {
    expect sequence.get(id) == op
    asked.push(id)
    asked.size > 2
  })

  expect asked.size == sequence.size() and sequence.ids().all(id => asked.has(id))
  expect asked.filter_map(id => sequence.layer_of(id)) == [0, 0, 1, 1, 2, 3]
  expect runs.map(run => values(sequence, run)).sorted() == ["a2 a3 a4", "b2"]
}
