#!/usr/bin/env python3
"""Releases programs that import the package and have claims of their own, each from nothing.

An importer proves the package's claims again for its own lanes, without proofs/found/, so only this
shows what a user's release does. It takes too long for the gate.

To run just the programs whose titles have some words, pass those, as in `slow/releases.py u8`.
"""
import subprocess
import sys
import tempfile
import time
from pathlib import Path
from typing import NamedTuple

PACKAGE = Path(__file__).resolve().parent.parent


class Kind(NamedTuple):
    """A type of lane, and two of its values."""
    name: str
    type: str
    first: str
    second: str


class Use(NamedTuple):
    """Functions with claims, the lines of main that call them, and what those lines print."""
    name: str
    functions: str
    calls: str
    prints: str


def tracks(count):
    cases = "drums bass keys voice horn flute harp bells".split()[:count]
    return Kind(f"{count} tracks", " | ".join(cases), ":drums", ":bass")


BOOL = Kind("Bool", "Bool", "false", "true")
U8 = Kind("u8", "u8", "0", "1")
U32 = Kind("u32", "u32", "0", "1")
REGISTER = Kind("0 to 63", "Int where 0 <= it < 64", "0", "1")
INT = Kind("Int", "Int", "0", "1")
TEXT = Kind("Text", "Text", '"a"', '"b"')

# These are the kinds that README.md says are checked.
VARIANTS = [tracks(count) for count in range(2, 9)]
ORDERED = [BOOL, U8, U32, REGISTER, INT, TEXT]

APPEND = Use("append", """
fn add(edit song: Song) -> Id {
  claim if succeeds { song.has(result) }

  song.append("q", [first])
}
""", """
  _ = add(edit song)
  Console.print("{song.size()}")
""", "2")

REPLACE = Use("replace", """
fn split(edit song: Song, id: Id) {
  claim if succeeds { not song.has(id) }

  _ = song.replace([id], [Op { value: "q", lanes: [first] }, Op { value: "r", lanes: [first] }])
}
""", """
  split(edit song, p)
  Console.print("{song.size()}")
""", "2")

COMPARE = Use("compare", """
fn is_same(a: Song, b: Song) -> Bool {
  claim result == a.has_same_layers(b)

  a == b
}
""", """
  Console.print("{is_same(song, copy song)}")
""", "true")

COMPARE_DEPTHS = Use("compare depths", """
fn is_as_deep(a: Song, b: Song) -> Bool {
  claim if result { a.depth() == b.depth() }

  a == b
}
""", """
  Console.print("{is_as_deep(song, copy song)}")
""", "true")

RENAME = Use("rename", """
fn rename(edit song: Song, id: Id) {
  claim song.layer_of(id) == (old song).layer_of(id)

  song.rename_lane(first, second)
}
""", """
  rename(edit song, p)
  Console.print("{song.size()}")
""", "1")

REMOVE = Use("remove", """
fn remove(edit song: Song, id: Id) {
  claim not song.has(id)

  song.remove(id)
}
""", """
  remove(edit song, p)
  Console.print("{song.size()}")
""", "0")

EVERY_CALL = Use("every call", "".join(
    use.functions for use in (APPEND, REPLACE, COMPARE, RENAME, REMOVE)
) + """
fn rebuilt(ops: List<Op<Text, Lane>>) -> Song {
  claim if succeeds { result.has_lanes_of(ops) }

  Song.of(ops)
}

fn surround(edit song: Song, id: Id) -> Id {
  claim if succeeds { song.has(result) }

  _ = song.insert_before(id, "before", [first])
  _ = song.insert_after(id, "after", [first])
  _ = song.insert_all(0, [Op { value: "intro", lanes: [first] }])
  song.insert(0, "count in", [first])
}

fn clear(edit song: Song, ids: [Id]) {
  claim if succeeds { song.has_only_changed(old song, ids, []) }

  song.remove_all(ids)
}

fn filter_out(edit song: Song, id: Id) {
  claim not song.has(id)

  song.retain((other, _) => other != id)
}

fn stretches(song: Song) -> List<List<Id>> {
  claim song.are_runs(result)

  song.runs((_, op) => op.value == "before")
}

fn apply(edit song: Song, rewrites: [Rewrite<Text, Lane>]) {
  claim succeeds == (old song).can_rewrite(rewrites)

  _ = song.rewrite(copy rewrites)
}

fn is_listed(song: Song, id: Id, layer: Int, lane: Lane) -> Bool {
  claim if song.uses(id, lane) and song.level(id) == layer { result }

  song.ids().has(id)
    and song.layer(layer).has(id)
    and song.lane(lane).has(id)
    and song.lanes().has(lane)
    and song.at(layer, lane) == id
    and song.size() > 0
    and song.depth() > layer
}

fn is_placed(song: Song, id: Id, lane: Lane) -> Bool {
  claim if song.uses(id, lane) { result }

  song.position(id, lane) is some(position)
    and song.nth(lane, position) == id
    and song.lane_size(lane) > position
    and song.first(lane) is not none
    and song.last(lane) is not none
}

fn in_my_order(song: Song, order: [Lane]) -> List<List<Op<Text, Lane>>> {
  claim result.size == song.depth() and every layer, ops in result { song.is_layer(layer, ops) }

  song.layers_by(lane => order.find(lane) else order.size)
}

fn follow(song: Song, id: Id, lane: Lane) {
  claim succeeds == song.has(id)

  _ = (song.next(id, lane), song.previous(id, lane))
  _ = (song.dependencies(id), song.dependents(id), song.extract(id))
}
""", """
  q = add(edit song)
  follow(song, q, first)
  Console.print("{is_listed(song, q, 1, first)} {is_placed(song, q, first)}")
  Console.print(in_my_order(song, [second, first])[1][0].value)
  filter_out(edit song, surround(edit song, p))
  apply(edit song, stretches(song).map(run => Rewrite { block: run, ops: [] }))
  split(edit song, p)
  remove(edit song, q)
  clear(edit song, song.lane(first)[1..])
  rename(edit song, p)
  Console.print("{is_same(song, rebuilt([Op { value: "intro", lanes: [second] }]))}")
""", "true true\nq\ntrue")

# Only lanes that have `<` allow this call.
SORTED_LAYERS = Use("sorted layers", """
fn listed(song: Song) -> List<List<Op<Text, Lane>>> {
  claim result.size == song.depth()

  song.layers()
}
""", """
  Console.print(listed(song)[0][0].value)
""", "p")

PROGRAMS = [
    *[(kind, EVERY_CALL) for kind in VARIANTS + ORDERED],
    *[(kind, SORTED_LAYERS) for kind in ORDERED],

    # The prover's search also depends on what else a program calls, so these make one call each.
    *[(tracks(3), use) for use in (APPEND, RENAME, REMOVE)],
    *[(tracks(count), REPLACE) for count in (3, 4, 5)],
    *[(tracks(count), COMPARE) for count in (2, 3, 4, 5, 8)],
    (BOOL, COMPARE),
    (tracks(2), COMPARE_DEPTHS),
    (tracks(3), COMPARE_DEPTHS),
    *[(kind, RENAME) for kind in (U8, U32, REGISTER)],
    (U8, REMOVE),
]


def source(kind, use):
    return f"""import local/lanepack {{ Id, Op, Rewrite, Sequence }}

type Lane = {kind.type}
type Song = Sequence<Text, Lane>

const first: Lane = {kind.first}
const second: Lane = {kind.second}
{use.functions}
fn main() {{
  var song = Song.new()
  p = song.append("p", [first])
  _ = p{use.calls}}}
"""


def fault_in(kind, use):
    """Returns what went wrong, or None."""
    with tempfile.TemporaryDirectory() as name:
        folder = Path(name)
        (folder / "package.stet").write_text((PACKAGE / "package.stet").read_text())
        (folder / "src").mkdir()
        (folder / "src/main.stet").write_text(source(kind, use))
        for command in (
            ["stet", "add", PACKAGE, "local/lanepack"],
            ["stet", "release", "--fresh"],
            [folder / "out/main"],
        ):
            ran = subprocess.run(command, cwd=folder, capture_output=True, text=True)
            if ran.returncode != 0:
                return ran.stdout + ran.stderr

        return None if ran.stdout.strip() == use.prints else f"It printed {ran.stdout!r}."


def main():
    faults = []
    for kind, use in PROGRAMS:
        title = f"{kind.name}: {use.name}"
        if all(word in title for word in sys.argv[1:]):
            start = time.monotonic()
            faults.append(fault_in(kind, use))
            print(f"{title} ({time.monotonic() - start:.0f} s): {faults[-1] or 'ok'}", flush=True)

    failed = sum(fault is not None for fault in faults)
    print(f"{failed} of {len(faults)} failed")
    return 1 if failed or not faults else 0


sys.exit(main())
