import layered_heap { Image, Session, Value }

// Seals a module whose one export is named "it".
pub fn seal_one(session: Session, name: Str, value: Value) -> Image {
  session.seal(name, Map.of_pairs([("it", value)]))
}

// Makes a list of `length` objects, whose last field is `end`.
pub fn chain(edit session: Session, length: Size, end: Value) -> Value {
  var head = end
  for _ in 0..length { head = session.allocate(1, [head]) }
  head
}
