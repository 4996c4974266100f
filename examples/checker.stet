// A checker that looks terms up and seals them in the plainest way.
import layered_heap { Image, Module, Session, Value }

// Checks one module.
pub data Checker { session: Session }

pub fn Checker.find(edit self, module: Module, name: Str) -> Value? {
  @session.lookup(module, name)
}

pub fn Checker.seal(edit self, name: Str, exports: [(Text, Value)]) -> Image {
  @session.seal(name, Map.of_pairs(exports))
}
