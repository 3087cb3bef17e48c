test "a name is broken between words, then after a hyphen, and only then inside a word" {
  expect lines_of("IT help") == ["IT help"] and lines_of("Post-Nord") == ["Post-Nord"]
  expect lines_of("Health and Safety Office") == ["Health and", "Safety Office"]
  expect lines_of("Gebäudemanagement-Süd") == ["Gebäudemanagement-", "Süd"]
  expect lines_of("Reisekostenabrechnungsstelle") == ["Reisekostenabrechnun", "gsstelle"]
}

test "no line is too wide, and none of a name is lost" (name: Text) {
  lines = lines_of(name)
  expect lines.join("").replace(" ", "") == name.words().list().join("")
  expect lines.all(line => width_of(line) <= max_width + 0.01)
}
