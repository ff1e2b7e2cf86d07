fn labels_of(names: [Text], columns: Size = 8) -> List<Text> {
  names.map(name => distinct_name(name, names, columns))
}

test "names are whole if they fit, and lose their middles if that tells them apart" {
  expect labels_of(["forest", "level-desert-night", "level-desert-dawn"])
    == ["forest", "leve…ght", "leve…awn"]
}

test "names with the same ends show the words that differ" {
  expect labels_of(["level-desert-night", "forest", "level-desert-daylight"])
    == ["…night", "forest", "daylight"]
  expect labels_of(["level-desert-night", "level-forest-night"]) == ["desert-…", "forest-…"]
  expect labels_of(["level-desert-night", "level-desert-night-storm-night"])
    == ["…night", "night-s…"]
}

test "names that differ in two places show both" {
  names = ["desert", "forest"].flat_map(place => ["level-{place}-night", "level-{place}-daylight"])
  expect labels_of(names) == ["des…nig…", "des…day…", "for…nig…", "for…day…"]
}

test "names that differ deep in a word show the letters that do" {
  expect labels_of(["levelDesertNight", "levelDesertDaylight"]) == ["…Night", "Daylight"]
  expect labels_of(["砂漠の面の夜の背景", "砂漠の面の昼の背景"]) == ["夜の背景", "昼の背景"]
}

test "if a label would still be another name's, it begins with its place" {
  expect labels_of(["level-desert-night", "level-desert-daylight", "daylight"])
    == ["1:lev…ht", "2:lev…ht", "daylight"]
}

type Piece = level | night | light | dash | wide | accent

table Piece.text(self) -> Str {
  :level  => "level"
  :night  => "night"
  :light  => "light"
  :dash   => "-"
  :wide   => "色"
  :accent => "e\u{301}"
}

fn expect_told_apart(drawn: [Text], columns: Size) {
  names = Set.of(drawn).keys()
  labels = labels_of(names, columns)
  expect Set.of(labels).size == names.size and labels.all(label => fits(label, columns))
  for at, name in names {
    expect if fits(name, columns) {
      labels[at] == name
    } else {
      labels[at].starts_with("{at + 1}:")
    }
  }
}

test "names that are much alike are whole or numbered, and get different labels, which fit" (
  names: List<List<Piece>>,
) {
  texts = names.map(pieces => "level-" + pieces.map(piece => piece.text()).join("") + "-light")
  expect_told_apart(texts, each(7, 8, 9, 16))
}

test "so do any names" (names: List<Text>) { expect_told_apart(names, 8) }
