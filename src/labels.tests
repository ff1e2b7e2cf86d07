fn labels_of(names: [Text], columns: Size = 8) -> List<Text> {
  List.filled_by(names.size, at => numbered_name(names[at], at + 1, columns))
}

test "names are whole if they fit, and otherwise get their places and lose their middles" {
  expect labels_of(["level-desert-night", "daylight", "level-desert-daylight"])
    == ["1:lev…ht", "daylight", "3:lev…ht"]
  expect labels_of(["砂漠の面の夜の背景", "砂漠の面の昼の背景"]) == ["1:砂…景", "2:砂…景"]
}

type Piece = level | night | light | dash | wide | accent

table Piece.text(self) -> Str {
  :level  => "level"
  :night  => "night"
  :light  => "light"
  :dash   => "-"
  :wide   => "色"
  :accent => "e\u{301}"
}

fn expect_told_apart(drawn: [Text], columns: Size) {
  names = Set.of(drawn).keys()
  labels = labels_of(names, columns)
  expect Set.of(labels).size == names.size and labels.all(label => fits(label, columns))
  for at, name in names {
    expect if fits(name, columns) {
      labels[at] == name
    } else {
      labels[at].starts_with("{at + 1}:")
    }
  }
}

test "names that are much alike are whole or numbered, and get different labels, which fit" (
  names: List<List<Piece>>,
) {
  texts = names.map(pieces => "level-" + pieces.map(piece => piece.text()).join("") + "-light")
  expect_told_apart(texts, each(7, 8, 9, 16))
}

test "so do any names" (names: List<Text>) { expect_told_apart(names, 8) }
