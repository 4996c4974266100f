import layered_heap { Image, Session, Value }
import ../examples/recheck { Shelf, recheck_library }
import ./helpers { are_same, nat_with }

fn look_up(edit session: Session, shelf: Shelf, module: Str, name: Str) -> Value {
  attached = session.attach_with_imports(shelf[module], needed => shelf.get(needed))
  session.lookup(attached, name) else panic("there's no such export")
}

// The module named `alias` exports Nat's t itself, so User's image only imports Nat.
fn check(name: Str, shelf: Shelf, alias: Str) -> Image {
  var session = Session()
  if name == alias {
    t = look_up(edit session, shelf, "Nat", "t")
    return session.seal(name, Map.of_pairs([("x", t)]))
  }

  x = look_up(edit session, shelf, alias, "x")
  u = session.allocate(1, [x, Value.of_int(1)])
  session.seal(name, Map.of_pairs([("u", u)]))
}

fn built(t: Str, alias: Str) -> Shelf {
  var shelf: Shelf = Map.of_pairs([("Nat", nat_with(t))])
  for name in [alias, "User"] { shelf[name] = check(name, shelf, alias) }
  shelf
}

data BadProof {}

test "a check that fails leaves the old images, and the loop can be run again" {
  alias = "Zed"
  var shelf = built("t", alias)
  expect recheck_library(edit shelf, nat_with("true"), (name, current) => {
    if name == "User" { fail BadProof {} }
    check(name, current, alias)
  }) fails BadProof {}

  expect are_same(shelf, built("t", alias))
  recheck_library(edit shelf, nat_with("true"), (name, current) => check(name, current, alias))
  expect are_same(shelf, built("true", alias))
}

test "a module is put off until the one that it reads a term through is current" {
  alias = each("Alias", "Zed")
  var shelf = built("t", alias)
  expect shelf["User"].imports() == ["Nat"]
  recheck_library(edit shelf, nat_with("true"), (name, current) => check(name, current, alias))
  expect are_same(shelf, built("true", alias))
}
