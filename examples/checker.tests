import system { FakeStdout }
import ../tests/helpers { summary }
import ../tests/samples { nat_with_t }

test "the example runs" {
  var stdout = FakeStdout.new()
  with Console = edit stdout { expect main() == 0 }
  expect stdout.out.utf8_lossy() == "check User again, against Nat\n"
}

fn limit_and_pair(limit: layered_heap.Small, first: Str, second: Str) -> Image {
  var checker = Checker { session: Session() }
  fields = [first, second].map(text => checker.session.allocate(0, bytes: text))
  p = checker.session.allocate(1, fields)
  checker.seal("Nat", [("limit", Value.of_int(limit)), ("p", p)])
}

// Seals a module whose x is an export of the last of `below`, or that export's first field.
fn reader(module: Str, below: [Image], name: Str, takes_part: Bool = false) -> Image {
  var checker = Checker { session: Session() }
  modules = below.map(image => checker.session.attach(image))
  found = checker.find(modules[below.size - 1], name) else panic("there's no such export")
  x = if takes_part { checker.session.field(found, 0) } else { found }
  checker.seal(module, [("x", x)])
}

test "a module is rechecked if an integer that it used has changed" {
  nat = limit_and_pair(5, "a", "b")
  library = [nat, reader("User", [nat], "limit")]
  expect summary(layered_heap.update(library, [limit_and_pair(6, "a", "b")]))
    == "User recheck (Nat)"
}

test "or a term that it took a part of" {
  nat = limit_and_pair(5, "a", "b")
  library = [nat, reader("User", [nat], "p", takes_part: true)]
  expect summary(layered_heap.update(library, [limit_and_pair(5, "b", "a")]))
    == "User recheck (Nat)"
}

test "or a re-export that now names another object" {
  nat = nat_with_t("t")
  alias = reader("Alias", [nat], "t")
  library = [nat, alias, reader("User", [nat, alias], "x")]
  expect summary(layered_heap.update(library, [reader("Alias", [nat], "f")]))
    == "Nat unchanged, User recheck (Alias)"
}

test "but not if a name that it didn't find has appeared" {
  nat = check_nat(5)
  var checker = Checker { session: Session() }
  module = checker.session.attach(nat)
  expect checker.find(module, "p") is none and checker.find(module, "limit") == Value.of_int(5)
  library = [nat, checker.seal("User", [])]
  expect summary(layered_heap.update(library, [limit_and_pair(5, "a", "b")])) == "User relinked"
}
