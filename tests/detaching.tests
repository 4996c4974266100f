import layered_heap { Session }
import ./helpers { answer_to, export_of, layer }
import ./samples { nat_with_t }

test "an image stays while it's held, or imported by one that stays" {
  base = layer("Base", "base")
  var session = Session()
  session.close(session.attach(base))
  first = session.attach(layer("Top", "top", [base]))
  second = session.attach(layer("Top", "top", [base]))
  top = export_of(session, first)

  session.close(first)
  expect session.collect().detached.is_empty()
  expect session.bytes(session.field(top, 0)) == "base".bytes

  session.close(second)
  expect session.collect().detached == ["Base", "Top"]
  expect session.attached_names().is_empty() and not session.is_live(top)
}

test "a root or a live object keeps an image, and garbage doesn't" {
  var session = Session()
  modules = ["A", "B", "C"].map(name => session.attach(layer(name, name)))
  objects = modules.map(module => export_of(session, module))
  for module in take modules { session.close(module) }

  direct = session.root(objects[0])
  indirect = session.root(session.allocate(1, [objects[1]]))
  _ = session.allocate(1, [objects[2]])
  expect session.collect().detached == ["C"]
  expect session.bytes(session.field(session.get(indirect), 0)) == "B".bytes

  session.release(direct)
  expect session.collect().detached == ["A"]
  session.release(indirect)
  expect session.collect().detached == ["B"]
}

test "an import that's pointed into outlives its importer" {
  base = layer("Base", "base")
  var session = Session()
  session.close(session.attach(base))
  top = session.attach(layer("Top", "top", [base]))
  root = session.root(session.field(export_of(session, top), 0))
  session.close(top)
  expect session.collect().detached == ["Top"]
  expect session.bytes(session.get(root)) == "base".bytes
}

test "a new version can take a detached one's place, and old references don't revive" {
  var session = Session()
  first = session.attach(layer("Base", "first"))
  before = export_of(session, first)
  session.close(first)
  expect session.attach(layer("Base", "second")) fails :name_taken("Base")

  session.collect()
  second = session.attach(layer("Base", "second"))
  after = export_of(session, second)
  expect session.bytes(after) == "second".bytes
  expect after != before and not session.is_live(before)
}

test "a Module that's dropped without being closed keeps its image attached" {
  (old_nat, new_nat) = (nat_with_t("t"), nat_with_t("true"))
  var session = Session()
  closed = session.attach(old_nat)
  _ = session.attach(old_nat)
  session.close(closed)
  for _ in 0..2 { expect session.collect().detached.is_empty() }
  expect answer_to(() => session.attach(new_nat)) == "another version of Nat is attached"
}
