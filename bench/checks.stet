// What the benchmarks share with test/huge.stet and slow/limits.stet, apart from timing.
import layered_heap { Image, Session, Update, Value }

pub fn verify(what: Str, holds: Bool) {
  if not holds { panic("wrong: {what}") }
  Console.print("{what}")
}

// Attaches an image for the rest of the session, and returns its export that's named "it".
pub fn export_of(edit session: Session, image: Image) -> Value {
  module = session.attach(image)
  session.lookup(module, "it") else panic("the export is missing")
}

// Opens an update with the first rebuilt module, and hands in the rest in order. From position
// `first_awaited` on, each step but the last has to return just that the next module needs
// rechecking. The other steps have to return nothing.
pub fn recheck_in_order(library: [Image], rebuilt: [Image], first_awaited: Size) {
  var update = Update(library, rebuilt[..1])
  for at in 1..rebuilt.size {
    changed = update.hand_in(rebuilt[at])
    is_right = if first_awaited <= at < rebuilt.size - 1 {
      changed.size == 1 and changed.get(rebuilt[at + 1].name()) is some(:recheck(_))
    } else {
      changed.is_empty()
    }

    if not is_right { panic("a step returned the wrong verdicts") }
  }
}
