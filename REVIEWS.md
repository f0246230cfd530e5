# Reviews

## 2027-01-09, at 325f7a0
I found no wrong answer, lost operation or panic. The one bug stops some importing programs from being released.

### What I tried
All of it was from a separate project that imports the package.
- About 900,000 random calls with Text lanes, compared with a new model in Python: every edit and its refusals, most reads, runs, extracts, `==`, and going back to a copy. They included removed ids, repeated lanes, look-alike Unicode names, the extreme layers and positions, and arguments borrowed from the sequence that was being edited.
- Renames, swaps and rewrites with lanes that are variants, optionals, tuples, lists, records, bytes and empty text. Values that can't be copied, and a sequence inside a sequence.
- Times, on up to a million operations: renames at 63 sizes of the lane table, under a huge value and under barriers, refused renames, lanes that are multiples of 2^40, and small edits after a huge sequence has shrunk. All are as README.md says.
- Memory, which stayed flat over two million rounds of renames and rewrites.
- Both of README.md's samples, which print what it says, and releases of importers with and without claims of their own.

### Bug: with narrow integers for lanes, an importer's claim blocks its release
Input: `stet release` on this program.

```stet
import local/lanepack { Id, Sequence }

type Lane = Int where 0 <= it < 64

fn change(edit s: Sequence<Text, Lane>, id: Id) {
  claim s.layer_of(id) == (old s).layer_of(id)

  s.rename_lane(0, 1)
}

fn main() {
  var s = Sequence<Text, Lane>.new()
  id = s.append("H", [0])
  change(edit s, id)
  Console.print("{s.size()}")
}
```

Right answer: it's released, as it is with `type Lane = Int`. README.md says that a lane is any value that can be a Map's key, and the claim only repeats one of `rename_lane`'s own.

What it did: `release: FAILED: the claim at deps/local.lanepack/lanepack.stet:46 isn't proved.` That line is the package's, not the user's, and `stet prove --thorough` fails there too. The prover reached its limit, and gave no counterexample.
- `u8` and `u32` lanes fail in the same way. With `u8`, so does a claim that isn't about the sequence, `id == old id`.
- With `u8` lanes, `s.remove(id)` under `claim not s.has(id)` fails as well, at rows.stet:94 and 99. That one also fails at f739b04, before renames.
- The rename is released with `Int`, `Size`, `Text` and `(Text, Int)` lanes, and with `u8` lanes if the function has no claim.

### For the owner to decide
- **Should a refusal's message name the lane?** `rename_lane("sow", "laser")` fails with `:unknown_lane("sow")`, as the ticket asks. But printed, or left to end `main`, it says only "no operation uses the lane that's to be renamed", so someone who renames many lanes can't see which name was mistyped. `:name_taken` and `:foreign_lane` leave the lane out too.
- **A stray id removes another operation, without warning.** You've settled that sequences have no tag, and README.md warns of it, so this is only what it costs. Save a copy, append p, go back to the copy and append q: `remove` with p's id removes q. An id from one extract likewise removed an unrelated operation from a second extract.
- **Removing from the front, one at a time, is quadratic.** This is settled too. Emptying a chain of two-lane operations on 20 lanes took 2.3 s for 10,000 and 9.3 s for 20,000, so 100,000 would take about four minutes.

## 2027-01-09, second review, at e50ab10
I found no wrong answer, lost operation, panic or unexpected slowness. But the bug above is wider than it looked: it also hits lanes that are a variant's cases, and with three cases it hits even `append`.

### What I tried
All of it was from separate projects that import the package, and I looked where the first review didn't.
- About 220 small importers with one claim each, across the edits, `extract`, `runs`, `layers` and `==`. All were proved with `Int`, `Size`, `Text` and tuple lanes, and with values that are floats, records, variants, optionals, bytes and Bools. Those that weren't are below.
- Every sequence of up to five operations on three lanes, with every choice of up to two blocks: 4.3 million calls of `rewrite`. I compared its refusals with a plain search for loops, and its answers with `replace`. Putting blocks back as they were gave an equal sequence, and every `retain` matched one built afresh.
- The same on up to four operations as JavaScript and as Wasm, along with 900,000 operations, and Int lanes too large for a float.
- Times for about 30 kinds of work at 100,000 and a million operations, and at smaller sizes under `stet run`. They included small edits to a long sequence, a layer of a million, edits behind a barrier, and a lane named a million times. All grew as README.md says.
- `==` inside lists, optionals, tuples and Maps, an extract of an extract, ids as lanes, a closure that fails with a `Refusal`, and the demo.

### Bug: with a variant for lanes, an importer's claim blocks its release
Input: `stet release --fresh` on this program.

```stet
import local/lanepack { Id, Sequence }

type Track = drums | bass | keys

fn add(edit song: Sequence<Text, Track>) -> Id {
  claim if succeeds { song.has(result) }

  song.append("groove", [:drums])
}

fn main() {
  var song = Sequence<Text, Track>.new()
  _ = add(edit song)
  Console.print("{song.size()}")
}
```

Right answer: it's released, as it is with two or four tracks. SPEC.md names tracks and machines as lanes, a variant is the plain way to list them, and the claim is part of `append`'s own. README.md warns that a proof may not carry over, but names only narrow integers, and only `rename_lane` and `remove`.

What it did: `release: FAILED: the claim at deps/local.lanepack/grid.stet:95 isn't proved.` Without the claim, it's released. Each failure here is in the package's code, where the prover reached its limit and gave no counterexample. These are from `stet prove --thorough`, worst first:

| Lanes | The claim is on a function that calls | Not proved |
|-|-|-|
| Three cases that hold nothing | Any of the 13 that I tried: `append`, `of`, `insert_before`, `remove`, `retain`, `replace`, `rewrite`, `rename_lane`, `runs`, `extract`, `at`, `next` and `==` | grid.stet:46 or 95 |
| Three, four or five such cases | `s.replace([id], ops)`, under `claim if succeeds { not s.has(id) }` | proofs/sequence.stet:167 and 171, and grid.stet:46 |
| Two, three, four, five or eight such cases, or `Bool` | `a == b`, under `claim result == a.has_same_layers(b)` | lanepack.stet:62 |

- With two cases, `==` also fails under `claim if result { a.depth() == b.depth() }`. With two, four or five, the rest of the 13 calls are proved.
- The answers at run time are right: the 4.3 million rewrites above had this same `Track` for lanes.

### For the owner to decide
- **Should `layers` work when lanes are a variant's cases?** README.md says that it needs lanes that have `<`, and Stet gives a variant no way to have that. So with `Track` above, `song.layers()` doesn't compile. `layer` and `==` still work, but `layer`'s order can differ between equal sequences, so such a user has to sort each layer to print or save it in a steady order.
