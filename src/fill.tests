import ./layout

test "answers are all different, none begins with zero, and most have a good clue" {
  var rng = random.new(each(0..3))
  grade = each(Grade.all)
  shape = layout.draw(each(4, 6), edit rng)
  filling = fill(shape, grade, edit rng)

  expect Set.of(shape.entries.map(entry => entry.read(filling))).size == shape.entries.size
  expect shape.entries.all(entry => filling[entry.first] != 0)
  expect shape.entries.all(entry => "{entry.read(filling)}".count("0") <= 1)

  notable_count = shape.entries.count(
    entry => catalog.offers(entry, shape.entries, filling, grade)
      .any(offer => not offer.kind.is_dull())
  )
  expect 4 * notable_count >= 3 * shape.entries.size
}
