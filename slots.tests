test "an id doesn't find the value that takes over its slot" {
  var names = Slots<Text>.new()
  slot = names.add("load")
  load = names.id_at(slot)
  expect names.find(load) == slot and names.size() == 1
  expect names.remove(slot) == "load"
  expect names.find(load) is none and names.size() == 0

  expect names.add("store") == slot
  expect names.find(load) is none
  expect names.find(names.id_at(slot)) == slot and names.value_at(slot) == "store"
}

test "a steady turnover needs no more slots" {
  var numbers = Slots<Int>.new()
  for n in 0..100 { expect numbers.remove(numbers.add(n)) == n }
  expect numbers.entries.size == 1
}
