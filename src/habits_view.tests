test "the family tree's lines join each cub to its mother" {
  heirs = [0, 1, 2, 3, 2, 1, 2].map(generation => record.Heir { habit: 0, generation, raids: 0 })
  story = Story { discovery: 0, protection: :open, heirs, carriers: 0 }
  expect List.filled_by(heirs.size, at => branches(story, at))
    == ["", "├ ", "│ ├ ", "│ │ └ ", "│ └ ", "└ ", "  └ "]
}
