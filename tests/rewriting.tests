import lanepack { Id, Refusal, Rewrite }
import ./helpers { Words, id_of, named, start, values, values_by_layer }

// Reads rewrites such as "p q > x(a) y(a)", which replaces p and q with x and y.
fn rewrites(sequence: Words, lines: [Str]) -> List<Rewrite<Text, Char>> {
  lines.map(line => {
    (block, new) = line.cut('>')
    ops = named(new else panic("{line} has no arrow"))
    Rewrite { block: block.words().map(word => id_of(sequence, word)), ops }
  })
}

fn rewritten(words: Str, lines: [Str]) -> Text {
  var sequence = start(words)
  _ = sequence.rewrite(rewrites(sequence, lines))
  values_by_layer(sequence)
}

// Whether every id finds what it did, in the same layer.
fn is_unchanged(sequence: Words, before: Words) -> Bool {
  sequence.ids() == before.ids() and before.ids().all(id => {
    sequence.get(id) == before.get(id) and sequence.layer_of(id) == before.layer_of(id)
  })
}

// Returns the positions in a tangle, in order, having checked that the refusal changed nothing.
fn tangle_in(words: Str, lines: [Str]) -> List<Size> {
  before = start(words)
  var sequence = copy before
  _ = sequence.rewrite(rewrites(sequence, lines)) catch :tangled(positions) {
    expect is_unchanged(sequence, before)
    return positions.sorted()
  }

  []
}

test "neighboring blocks are each replaced where they were" {
  before = start("p(a) q(a,b) r(b,c) s(c)")
  both = rewrites(before, ["r > r1(c) r2(b,c)", "q > q1(b) q2(a,b)"])
  var sequence = copy before, other = copy before
  added = sequence.rewrite(both)
  expect values_by_layer(sequence) == "p q1 r1 | q2 | r2 | s"
  expect added.map(ids => values(sequence, ids)) == ["r1 r2", "q1 q2"]
  expect values(sequence, [id_of(before, "p"), id_of(before, "s")]) == "p s"
  expect not sequence.has(id_of(before, "q")) and not sequence.has(id_of(before, "r"))

  _ = other.rewrite(both.reversed())
  expect other == sequence
}

test "a list may be empty, and so may a block's replacement" {
  before = start("p(a) q(a) r(a,b) s(b) t(c)")
  var sequence = copy before
  expect sequence.rewrite([]).is_empty() and is_unchanged(sequence, before)

  added = sequence.rewrite(rewrites(sequence, ["q p q >", "s t > u(b,c)"]))
  expect values_by_layer(sequence) == "r | u"
  expect added == [[], [id_of(sequence, "u")]]
}

expect rewritten("p(a) q(a,b)", ["p >", "q >"]) == ""

const crossed = "p(a) q(b) m(a) n(b) r(a) s(b)"

expect rewritten(crossed, ["p s > x(a,b)"]) == "q | n | x | m | r"
expect rewritten(crossed, ["q r > y(a,b)"]) == "p | m | y | n | s"
expect tangle_in(crossed, ["p s > x(a,b)", "q r > y(a,b)"]) == [0, 1]
expect tangle_in(crossed, ["p s >", "q r >"]) == [0, 1]

test "three blocks can be tangled when no two are" {
  words = "p(a) q(b) r(c) s(a) t(b) u(c) v(d)"
  (w, x, y, z) = ("v > w(d)", "p t > x(a,b)", "q u > y(b,c)", "r s > z(a,c)")
  expect tangle_in(words, [w, x, y, z]) == [1, 2, 3]
  expect rewritten(words, [x, y]) == "r v | y | x | s"
  expect rewritten(words, [x, z]) == "q v | x | z | u"
  expect rewritten(words, [y, z]) == "p v | z | y | t"
}

test "one bad rewrite refuses the whole list, and is named" {
  var sequence = start("p(a) q(a,b) r(a) s(c) g(c)")
  (q, s, g) = (id_of(sequence, "q"), id_of(sequence, "s"), id_of(sequence, "g"))
  lists = [">", "g >", "p > x()", "p > x(a,b)", "p r > x(a)", "s > x(c)"].map(
    second => rewrites(sequence, ["s > z(c)", second])
  )
  sequence.remove(g)
  before = copy sequence

  expect sequence.rewrite(lists[0]) fails :refused_alone(1, :empty_block)
  expect sequence.rewrite(lists[1]) fails :refused_alone(1, :unknown_id(id)) and id == g
  expect sequence.rewrite(lists[2]) fails :refused_alone(1, :no_lanes)
  expect sequence.rewrite(lists[3]) fails :foreign_lane(1, 'b')
  expect sequence.rewrite(lists[4]) fails :refused_alone(1, :interrupted_by(id)) and id == q
  expect sequence.rewrite(lists[5]) fails :shared_op(0, 1, id) and id == s
  expect values_by_layer(sequence) == "p s | q | r"
    and is_unchanged(sequence, before)
    and not sequence.has(g)
}

// Each is judged on the sequence as it stood, though q would be gone by the second one's turn.
expect tangle_in("p(a) q(a) r(a)", ["q >", "p r > x(a)"]) == [0, 1]

// Another block's lane is still foreign.
expect rewritten("p(a) q(b)", ["p > x(a,b)", "q >"]) fails :foreign_lane(0, 'b')

test "the runs that are found are fused in one call" {
  var sequence = start("h(a) i(a) j(a,b) k(b) l(b,a) m(a) n(a) o(b) p(b,c) q(c)")
  m = id_of(sequence, "m")
  runs = sequence.runs((id, _) => id != m).sorted_by(run => values(sequence, run))
  fused = named("w(a) x(a,b) y(a) z(b,c)")
  _ = sequence.rewrite(List.filled_by(runs.size, at => Rewrite {
    block: runs[at],
    ops: [fused[at]],
  }))

  expect values_by_layer(sequence) == "w | x | m z | y" and id_of(sequence, "m") == m
}

fn message(words: Str, lines: [Str]) -> Text {
  rewritten(words, lines) catch refusal { "{refusal}" }
}

expect message("p(a)", ["p > x()"]) == "rewrite 0: an operation has to use at least one lane"

expect message("p(a)", ["p > x(b)"])
  == "rewrite 0: a replacement uses the lane b, which its block doesn't"

expect message("p(a)", ["p >", "p >"]) == "rewrites 0 and 1: the blocks share an operation"

expect message(crossed, ["p s >", "q r >"])
  == "rewrites [0, 1]: each block has to come before the others"
