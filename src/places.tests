expect distance(Point { x: 0, y: 0 }, Point { x: 3, y: 2 }) == 5
expect Place.mill.neighbor(:east) == :cider and Place.mill.neighbor(:north) == :stumps
expect Place.scree.neighbor(:north) == :scree

test "the arrows reach every place from every other" {
  var reached: List<Place> = [each(Place.all)]
  for _ in Place.all {
    for place in copy reached {
      for direction in Direction.all { reached.push_unique(place.neighbor(direction)) }
    }
  }

  expect reached.size == Place.all.size
}
