import layered_heap { Image, Module, Session, Small, Value, Verdict }

// Seals a module whose one export is named "it".
pub fn seal_one(session: Session, name: Str, value: Value) -> Image {
  session.seal(name, Map.of_pairs([("it", value)]))
}

// Makes a list of `length` objects, whose last field is `end`.
pub fn chain(edit session: Session, length: Size, end: Value) -> Value {
  var head = end
  for _ in 0..length { head = session.allocate(1, [head]) }
  head
}

pub fn export_of(session: Session, module: Module) -> Value {
  session.lookup(module, "it") else panic("the module has no export named it")
}

// Seals, in a session of its own, an object that holds `text` and the export of each of the last
// `used` images. The images before those are only attached.
pub fn layer(name: Str, text: Str, below: [Image] = [], used: Size = 1) -> Image {
  var session = Session(), exports = List<Value>()
  for image in below {
    module = session.attach(image)
    exports.push(export_of(session, module))
  }

  top = session.allocate(2, exports.last_items(used), text)
  seal_one(session, name, top)
}

// Seals a chain whose objects are 8 bytes apart, from offset 28. The last is the export.
pub fn library(name: Str, object_count: Size) -> Image {
  var session = Session()
  top = chain(edit session, object_count, Value.of_int(0))
  seal_one(session, name, top)
}

// Builds one module, in a session that has these images.
pub type Author { pub session: Session, modules: Map<Text, Module> = Map() }

pub fn Author.new(images: [Image] = []) -> Author {
  var author = Author { session: Session() }
  for image in images { author.modules[image.name()] = author.session.attach(image) }
  author
}

pub fn Author.atom(edit self, text: Str) -> Value { @session.allocate(0, bytes: text) }

pub fn Author.pair(edit self, a: Value, b: Value) -> Value { @session.allocate(1, [a, b]) }

pub fn Author.find(self, module: Str, name: Str) -> Value {
  @session.lookup(@modules[module], name) else panic("there's no such export")
}

pub fn Author.seal(self, name: Str, exports: [(Text, Value)]) -> Image {
  @session.seal(name, Map.of_pairs(exports))
}

// Seals a Nat that exports an atom with these bytes as t, and "f" as f.
pub fn nat_with(bytes_of_t: Str) -> Image {
  var author = Author()
  (t, f) = (author.atom(bytes_of_t), author.atom("f"))
  author.seal("Nat", [("t", t), ("f", f)])
}

// Seals a module that exports the pair of an import's export and a number. That import is the last
// of `below`.
pub fn numbered(module: Str, name: Str, below: [Image], used: Str, n: Small) -> Image {
  var author = Author(below)
  pair = author.pair(author.find(below[below.size - 1].name(), used), Value.of_int(n))
  author.seal(module, [(name, pair)])
}

pub fn user_of(nat: Image) -> Image { numbered("User", "u", [nat], "t", 1) }

pub fn side_of(nat: Image) -> Image { numbered("Side", "s", [nat], "f", 1) }

// Returns the words of a call's refusal, or else "accepted".
pub fn answer_to<T: Owned, E: Shown>(call: fn() -> T fails E) -> Text {
  _ = call() catch e { return "{e}" }
  "accepted"
}

pub fn summary(verdicts: Map<Text, Verdict>) -> Text {
  verdicts
    .map((name, verdict) => match verdict {
      :waiting(imports) => "{name} waiting ({imports.join(" ")})"
      :unchanged => "{name} unchanged"
      :recheck(imports) => "{name} recheck ({imports.join(" ")})"
      :relinked(_) => "{name} relinked"
    })
    .join(", ")
}

pub fn relinked(verdicts: Map<Text, Verdict>, name: Str) -> Image {
  :relinked(image) = verdicts[name] else panic("it wasn't relinked")
  image
}

pub fn are_same(a: Map<Text, Image>, b: Map<Text, Image>) -> Bool {
  a.size == b.size and a.all((name, image) => b.get(name)?.bytes() == image.bytes())
}
