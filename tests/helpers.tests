import layered_heap { Image, Module, Session, Value }

// Seals a module whose one export is named "it".
pub fn seal_one(session: Session, name: Str, value: Value) -> Image {
  session.seal(name, Map.of_pairs([("it", value)]))
}

// Makes a list of `length` objects, whose last field is `end`.
pub fn chain(edit session: Session, length: Size, end: Value) -> Value {
  var head = end
  for _ in 0..length { head = session.allocate(1, [head]) }
  head
}

pub fn export_of(session: Session, module: Module) -> Value {
  session.lookup(module, "it") else panic("the module has no export named it")
}

// Seals, in a session of its own, an object that holds `text` and the export of each of the last
// `used` images. The images before those are only attached.
pub fn layer(name: Str, text: Str, below: [Image] = [], used: Size = 1) -> Image {
  var session = Session(), exports = List<Value>()
  for image in below {
    module = session.attach(image)
    exports.push(export_of(session, module))
  }

  top = session.allocate(2, exports.last_items(used), text)
  seal_one(session, name, top)
}

// Seals a chain whose objects are 8 bytes apart, from offset 28. The last is the export.
pub fn library(name: Str, object_count: Size) -> Image {
  var session = Session()
  top = chain(edit session, object_count, Value.of_int(0))
  seal_one(session, name, top)
}
