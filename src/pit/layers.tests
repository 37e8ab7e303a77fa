test "layers are cut from the blank snow" {
  expect three_layers().layers
    == [layer(0, 30, rounded), layer(30, 31, crust), layer(31, 100, blank)]
}

test "a crust that's found inside a layer leaves that layer on both sides" {
  var pit = three_layers()
  expect pit.add_layer(layer(10, 10.5, crust)) == 1
  expect pit.layers[..3]
    == [layer(0, 10, rounded), layer(10, 10.5, crust), layer(10.5, 30, rounded)]
}

test "a new layer can't overlap two, replace a described one or pass the floor" {
  var pit = three_layers()
  expect pit.add_layer(layer(29.9, 31, crust)) fails :crosses_boundary
  expect pit.add_layer(layer(30, 31, rounded)) fails :already_described(1)
  expect pit.add_layer(layer(31, 100.1, rounded)) fails :below_floor
  expect pit.add_layer(layer(31, 100, rounded)) == 2 and pit.layers.size == 3
}

test "neighbours meet a layer that's changed" {
  var pit = three_layers()
  expect pit.change_layer(1, layer(31, 45, crust)) == 1
  expect pit.layers == [layer(0, 31, rounded), layer(31, 45, crust), layer(45, 100, blank)]

  _ = pit.add_layer(layer(45, 100, rounded))
  expect pit.change_layer(1, layer(50, 55, crust)) == 1
  expect pit.layers == [layer(0, 50, rounded), layer(50, 55, crust), layer(55, 100, rounded)]
}

test "a described neighbour can't follow a layer into blank snow" {
  var pit = three_layers()
  expect pit.change_layer(1, layer(each(31.1, 40), 45, crust)) fails :covers_blank(0)
}

test "what a blank layer leaves is blank, even at the surface or the floor" {
  var pit = Pit.new(100)
  expect pit.change_layer(0, layer(30, 31, crust)) == 1
  expect pit.layers == [layer(0, 30, blank), layer(30, 31, crust), layer(31, 100, blank)]
}

test "a blank layer that moves into a neighbour leaves the whole gap blank" {
  var pit = three_layers()
  expect pit.change_layer(2, layer(30.2, 30.5, rounded)) == 2
  expect pit.layers[1..]
    == [layer(30, 30.2, crust), layer(30.2, 30.5, rounded), layer(30.5, 100, blank)]
}

test "a change can't leave a gap or erase a neighbour" {
  var pit = three_layers()
  expect pit.change_layer(0, layer(1, 30, rounded)) fails :gap_at_surface
  expect pit.change_layer(2, layer(31, 100.1, rounded)) fails :below_floor
  expect pit.change_layer(0, layer(0, 31, rounded)) fails :erases_layer(1)
  expect pit.change_layer(2, layer(30, 100, rounded)) fails :erases_layer(1)
  _ = pit.add_layer(layer(31, 100, rounded))
  expect pit.change_layer(2, layer(31, 99, rounded)) fails :gap_at_floor
}

test "a change that breaks two rules is refused for a gap first, and for blank snow last" {
  var pit = three_layers()
  expect pit.change_layer(0, layer(1, 100.1, rounded)) fails :below_floor
  expect pit.change_layer(0, layer(1, 31, rounded)) fails :gap_at_surface
  expect pit.change_layer(1, layer(40, 100, crust)) fails :erases_layer(2)
  _ = pit.add_layer(layer(31, 100, rounded))
  expect pit.change_layer(2, layer(30, 99, rounded)) fails :gap_at_floor
  expect pit.change_layer(1, layer(0, 100, crust)) fails :erases_layer(0)
}

test "a layer may take in the whole of a blank neighbour, on either side or both" {
  (top, bottom, count): (Length, Length, Int) = each((0, 31, 2), (30, 100, 2), (0, 100, 1))
  var pit = Pit.new(100)
  _ = pit.add_layer(layer(30, 31, each(crust, blank)))
  index = pit.change_layer(1, layer(top, bottom, rounded))
  expect pit.layers[index] == layer(top, bottom, rounded) and pit.layers.size == count
}

test "a layer can't pass a blank neighbour, or reach its far edge without taking all of it" {
  var pit = Pit.new(100)
  for top in [Length(20), 40, 60, 80] { _ = pit.add_layer(layer(top, 100, blank)) }
  _ = pit.add_layer(layer(40, 60, each(crust, blank)))
  expect pit.change_layer(2, layer(19.9, 60, crust)) fails :erases_layer(1)
  expect pit.change_layer(2, layer(20, 39.9, crust)) fails :erases_layer(1)
  expect pit.change_layer(2, layer(40, 80.1, crust)) fails :erases_layer(3)
  expect pit.change_layer(2, layer(60.1, 80, crust)) fails :erases_layer(3)
}

test "a removed layer goes back to the blank snow, or else to the layer above" {
  var pit = three_layers()
  expect pit.remove_layer(1) == 1 and pit.layers == [layer(0, 30, rounded), layer(30, 100, blank)]
  _ = pit.add_layer(layer(30, 100, crust))
  expect pit.remove_layer(1) == 0 and pit.layers == [layer(0, 100, rounded)]
  expect pit.remove_layer(0) fails :only_layer
}

test "a blank layer can only be removed into a blank neighbour" {
  var pit = three_layers()
  expect pit.remove_layer(2) fails :no_blank_neighbour(true)
  _ = pit.add_layer(layer(50, 100, blank))
  expect pit.remove_layer(each(2, 3)) == 2 and pit == three_layers()
}

test "the layer that takes the top one's place keeps its description" {
  var pit = three_layers()
  expect pit.remove_layer(0) == 0 and pit.layers == [layer(0, 31, crust), layer(31, 100, blank)]
}
