// Worked cases of README.md's loop. recheck_loop_random.tests runs it on random libraries.
import layered_heap { Image, Session, Value }
import ../examples/recheck { PutOff, Shelf, recheck_library }
import ./helpers { are_same }
import ./samples { arithmetic, check_arithmetic, nat_with_t, numbered, side_of, user_of }

test "the README's loop ends with the library that a rebuild gives" {
  var shelf = arithmetic("zero")
  rebuilt = arithmetic("0")
  imports = Map.of_pairs(shelf.map((name, image) => (name, image.imports())))
  recheck_library(edit shelf, rebuilt["Nat"], imports, (name, current) => {
    expect name is "Sums" | "Odd" | "Both"
    check_arithmetic(name, current)
  })

  expect are_same(shelf, rebuilt)
}

fn look_up(edit session: Session, shelf: Shelf, module: Str, name: Str) -> Value {
  attached = session.attach_with_imports(shelf[module], needed => shelf.get(needed))
  session.lookup(attached, name) else panic("there's no such export")
}

// The module named `alias` exports Nat's t itself, so User's image only imports Nat.
fn check(name: Str, shelf: Shelf, alias: Str) -> Image {
  var session = Session()
  if name == alias {
    t = look_up(edit session, shelf, "Nat", "t")
    return session.seal(name, Map.of_pairs([("x", t)]))
  }

  x = look_up(edit session, shelf, alias, "x")
  u = session.allocate(1, [x, Value.of_int(1)])
  session.seal(name, Map.of_pairs([("u", u)]))
}

fn built(t: Str, alias: Str) -> Shelf {
  var shelf: Shelf = Map.of_pairs([("Nat", nat_with_t(t))])
  for name in [alias, "User"] { shelf[name] = check(name, shelf, alias) }
  shelf
}

fn source_imports(alias: Str) -> Map<Text, List<Text>> {
  Map.of_pairs([("Nat", []), (alias, ["Nat"]), ("User", [alias])])
}

fn recheck_with_new_nat(edit shelf: Shelf, imports: Map<Text, List<Text>>, alias: Str) {
  recheck_library(edit shelf, nat_with_t("true"), imports, (name, current) => {
    check(name, current, alias)
  })
}

data BadProof {}

test "a check that fails leaves the old images, and the loop can be run again" {
  alias = each("Alias", "Zed")
  var shelf = built("t", alias), checked = List<Text>()
  expect recheck_library(edit shelf, nat_with_t("true"), source_imports(alias), (name, current) => {
    checked.push(name)
    if name == "User" { fail BadProof {} }
    check(name, current, alias)
  }) fails BadProof {}

  expect checked == [alias, "User"] and are_same(shelf, built("t", alias))
  recheck_with_new_nat(edit shelf, source_imports(alias), alias)
  expect are_same(shelf, built("true", alias))
}

test "a module is put off until the one that it reads a term through is current" {
  alias = each("Alias", "Zed")
  var shelf = built("t", alias)
  expect shelf["User"].imports() == ["Nat"]
  recheck_with_new_nat(edit shelf, source_imports(alias), alias)
  expect are_same(shelf, built("true", alias))
}

test "if a source imports a module that doesn't exist, the loop names it and changes nothing" {
  alias = each("Alias", "Zed")
  var shelf = built("t", alias), imports = source_imports(alias)
  imports["User"].insert(each(0, 1), "Absent")
  expect recheck_with_new_nat(edit shelf, imports, alias) fails PutOff { modules: ["User"] }
  expect are_same(shelf, built("t", alias))
}

test "if sources import each other, all that were put off are named, but none that's waiting" {
  var shelf = built("t", "Zed"), imports = source_imports("Zed")
  shelf["Top"] = numbered("Top", "it", [shelf["Nat"], shelf["User"]], "u", 2)
  imports["Top"] = ["User"]
  imports["Zed"].push(each("Zed", "User", "Top"))
  before = copy shelf
  expect recheck_with_new_nat(edit shelf, imports, "Zed") fails PutOff { modules: ["User", "Zed"] }
  expect are_same(shelf, before)
}

test "a check that seals the wrong module doesn't lose the right one" {
  var shelf = built("t", "Alias")
  expect recheck_library(edit shelf, nat_with_t("true"), source_imports("Alias"), (_, current) => {
    check("Alias", current, "Alias")
  }) fails PutOff { modules: ["User"] }

  expect are_same(shelf, built("t", "Alias"))
}

fn never_check(_name: Str, _shelf: Shelf) -> Image { panic("nothing needs checking") }

test "a wholly new module joins the shelf, and one that doesn't fit it changes nothing" {
  nat = nat_with_t("t")
  imports: Map<Text, List<Text>> = Map.of_pairs([("Nat", []), ("User", ["Nat"]), ("Side", ["Nat"])])
  var shelf: Shelf = Map.of_pairs([("Nat", nat), ("User", user_of(nat))]), expected = copy shelf
  expected["Side"] = side_of(nat)
  recheck_library(edit shelf, side_of(nat), imports, never_check)
  expect are_same(shelf, expected)

  var refusal = ""
  early = user_of(nat_with_t("true"))
  recheck_library(edit shelf, early, imports, never_check) catch layered_heap.UpdateError(e) {
    refusal = "{e}"
  }

  expect refusal == "the new User wasn't sealed against the current version of Nat"
  expect are_same(shelf, expected)
}
