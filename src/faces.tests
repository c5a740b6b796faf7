// A box that one cousin, who has the scan's number for a name, has given each of `names`.
fn box(id: Int, scan_id: Int, x: Int, names: [Str]) -> FaceBox {
  FaceBox {
    id,
    mark: Mark { scan_id, rect: Rect { x, y: 0, width: 30, height: 30 } },
    tags: names.map(name => Tag { id, cousin: "{scan_id}", name, key: name }),
  }
}

expect find([]).is_empty()

test "a face gathers the names from all of its boxes" {
  found = find([
    box(1, 1, 0, ["rose"]),
    box(2, 1, 100, ["walter"]),
    box(3, 2, 102, ["walter"]),
    box(4, 2, 3, ["lily"]),
    box(5, 2, 200, []),
  ])

  expect found.map(face => face.boxes.map(each => each.id)) == [[1, 4], [2, 3], [5]]
  expect found.map(face => face.names.keys().join(" ")) == ["rose lily", "walter", ""]
  expect found.map(face => face.is_disputed()) == [true, false, false]
}

test "two people are together only on two faces" {
  rose_or_lily = [box(1, 1, 0, ["rose"]), box(2, 2, 0, ["lily"])]
  expect together(find(rose_or_lily), "rose", "lily") == :no

  group = find(rose_or_lily + [box(3, 1, 100, ["walter"]), box(4, 1, 200, ["otto"])])
  expect together(group, each("rose", "lily"), "walter") == :disputed
  expect together(group, "otto", "walter") == :agreed
  expect together(group, "otto", "iris") == :no
}

test "twins whose names are swapped are together, and disputed" {
  twins = [
    box(1, 1, 0, ["rose"]),
    box(2, 1, 100, ["lily"]),
    box(3, 2, 0, ["lily"]),
    box(4, 2, 100, ["rose"]),
  ]
  expect together(find(twins), "rose", "lily") == :disputed
}
