test "the depth follows the last layer that has a slot" {
  var layers = Layers.new()
  layers.set(5, 0)
  layers.set(2, 3)
  expect layers.depth() == 4 and layers.members_of(3) == [2] and layers.members_of(1).is_empty()

  layers.set(2, 0)
  expect layers.depth() == 1 and layers.members_of(0).sorted() == [2, 5]

  layers.set(2, none)
  layers.set(5, none)
  expect layers.depth() == 0 and layers.layer_of(2) is none
}

test "there's nothing outside the layers" {
  layers = Layers.new()
  expect layers.members_of(-1).is_empty() and layers.members_of(0).is_empty()
  expect layers.layer_of(9) is none
}
