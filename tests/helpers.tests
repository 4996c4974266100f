// What tests of any kind share. samples.tests has the modules that the tests of updates use.
import layered_heap { Image, Module, Session, Value, Verdict }
import random { Rng }

// Seals a module whose one export is named "it".
pub fn seal_one(session: Session, name: Str, value: Value) -> Image {
  session.seal(name, Map.of_pairs([("it", value)]))
}

// Makes a list of `length` objects, whose last field is `end`.
pub fn chain(edit session: Session, length: Size, end: Value) -> Value {
  var head = end
  for _ in 0..length { head = session.allocate(1, [head]) }
  head
}

pub fn export_of(session: Session, module: Module) -> Value {
  session.lookup(module, "it") else panic("the module has no export named it")
}

// Seals, in a session of its own, an object that holds `text` and the export of each of the last
// `used` images. The images before those are only attached.
pub fn layer(name: Str, text: Str, below: [Image] = [], used: Size = 1) -> Image {
  var session = Session(), exports = List<Value>()
  for image in below {
    module = session.attach(image)
    exports.push(export_of(session, module))
  }

  top = session.allocate(2, exports.last_items(used), text)
  seal_one(session, name, top)
}

// Seals a chain whose objects are 8 bytes apart, from offset 28. The last is the export.
pub fn chain_image(name: Str, object_count: Size) -> Image {
  var session = Session()
  top = chain(edit session, object_count, Value.of_int(0))
  seal_one(session, name, top)
}

pub fn shuffled<T: Owned>(edit rng: Rng, take items: List<T>) -> List<T> {
  rng.shuffle(edit items)
  items
}

// Returns the words of a call's refusal, or else "accepted".
pub fn answer_to<T: Owned, E: Shown>(call: fn() -> T fails E) -> Text {
  _ = call() catch e { return "{e}" }
  "accepted"
}

pub fn summary(verdicts: Map<Text, Verdict>) -> Text {
  verdicts
    .map((name, verdict) => match verdict {
      :waiting(imports) => "{name} waiting ({imports.join(" ")})"
      :unchanged => "{name} unchanged"
      :recheck(imports) => "{name} recheck ({imports.join(" ")})"
      :relinked(_) => "{name} relinked"
    })
    .join(", ")
}

pub fn relinked(verdicts: Map<Text, Verdict>, name: Str) -> Image {
  :relinked(image) = verdicts[name] else panic("it wasn't relinked")
  image
}

pub fn are_same(a: Map<Text, Image>, b: Map<Text, Image>) -> Bool {
  a.size == b.size and a.all((name, image) => b.get(name)?.bytes() == image.bytes())
}
