// README.md shows this file, from its import on.
import layered_heap { Image, Module, Session, Small, Value }

// No term has this kind.
const wrapper: u8 = 2

// Checks one module. `used` has each object that it has looked up.
pub data Checker { session: Session, used: List<Value> = [] }

pub fn Checker.find(edit self, module: Module, name: Str) -> Value? {
  found = try @session.lookup(module, name)
  @used.push(found)
  if @session.kind(found) == wrapper { @session.field(found, 0) } else { found }
}

pub fn Checker.seal(edit self, module: Str, exports: [(Text, Value)]) -> Image {
  require exports.all(((name, _)) => name != "used")

  var all = Map<Text, Value>()
  for (name, value) in exports {
    is_own_object = value.to_int() is none and not value.is_sealed()
    all[name] = if is_own_object { value } else { @session.allocate(wrapper, [value]) }
  }

  all["used"] = @session.allocate(1, @used)
  @session.seal(module, all)
}

fn check_nat(limit: Small) -> Image {
  var checker = Checker { session: Session() }
  checker.seal("Nat", [("limit", Value.of_int(limit))])
}

fn main() {
  nat = check_nat(5)
  var checker = Checker { session: Session() }
  module = checker.session.attach(nat)
  limit = checker.find(module, "limit") else panic("Nat exports limit")
  user = checker.seal("User", [("u", limit)])

  if layered_heap.update([nat, user], [check_nat(6)])["User"] is :recheck(imports) {
    Console.print("check User again, against {imports[0]}")
  }
}
