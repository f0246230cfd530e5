// A program that uses the package. It packs a small quantum circuit, whose lanes are its qubits,
// and then edits it as a compiler would.
import lanepack { Op, Sequence }

type Circuit = Sequence<Text, Text>

// Removes each pair of equal gates that have nothing between them, since these gates undo
// themselves. Removing one pair may bring another together.
fn cancel_pairs(edit circuit: Circuit) {
  for id in circuit.ids() {
    gate = circuit.get(id) else continue
    earlier = circuit.previous(id, gate.lanes[0]) else continue
    is_adjacent = gate.lanes.all(qubit => circuit.previous(id, qubit) == earlier)
    if is_adjacent and circuit.get(earlier) == gate { circuit.remove_all([earlier, id]) }
  }
}

// Prints a line for each qubit, with a column for each layer.
fn show(title: Str, circuit: Circuit) {
  Console.print("{title}: {circuit.size()} gates in {circuit.depth()} layers")
  for qubit in circuit.lanes().sorted() {
    var line = "  {qubit} -"
    for layer in 0..circuit.depth() {
      name = if circuit.at(layer, qubit) is some(id) { circuit.get(id)?.value } else { none }
      line.add((name else "").pad_end(6, '-'))
    }

    Console.print(line)
  }
}

fn main() {
  var circuit = Circuit.new()
  _ = circuit.append("H", ["a"])
  _ = circuit.append("CX", ["b", "a"])
  swap = circuit.append("SWAP", ["a", "b"])
  _ = circuit.append("X", ["c"])
  entangle = circuit.append("CZ", ["b", "c"])
  _ = circuit.append("H", ["a"])
  show("Packed", circuit)

  _ = circuit.insert_before(entangle, "Z", ["c"])
  show("With a Z inserted before the CZ", circuit)

  _ = circuit.replace(
    [swap],
    [
      Op { value: "CX", lanes: ["b", "a"] },
      Op { value: "CX", lanes: ["a", "b"] },
      Op { value: "CX", lanes: ["b", "a"] },
    ],
  )

  show("With the SWAP replaced", circuit)

  cancel_pairs(edit circuit)
  show("With pairs canceled", circuit)
  show("The CZ and what it depends on", circuit.extract(entangle))
}
