test "an index numbers labels as a Map would" (drawn: List<Text>, repeats: List<u8>) {
  var index = Index(), model = Map<Text, Int>()
  for label in drawn + repeats.map(n => "a long label, {n % 50}") {
    expect index.find(label) == model.get(label)
    next = model.size
    expect index.add(label) == model.get_or_insert(label, next)
  }

  expect index.labels.count() == model.size
  for label, number in model {
    expect index.find(label) == number and index.labels.at(number) == label
  }
}
