import sim
import tasks
import ./format { Link }
import ./writer { Writer }

// Makes an image of one object, with a link to the first object of each import.
fn image(name: Str, version: u8, imports: [Frozen<Contents>] = []) -> Frozen<Contents> {
  var out = Writer(1000)
  _ = out.add(version, [], [])
  links = List.filled_by(imports.size, at => Link { from: u32(at), offset: format.objects_start })
  needs = imports.map(it => Import { name: it.name, digest: it.digest })
  Frozen.of(Contents.load(out.finish(name, needs, links, [])))
}

test "a link leads to its import, in whatever order the imports were attached" {
  (a, b) = (image("A", 1), image("B", 1))
  var attached = Attachments()
  b_slot = attached.attach(b)
  a_slot = attached.attach(a)
  slot = attached.attach(image("C", 1, [a, b]))
  expect attached.at(slot).resolve(slot, Field.of_link(0)) == Word.of_sealed(a_slot, 28)
  expect attached.at(slot).resolve(slot, Field.of_link(1)) == Word.of_sealed(b_slot, 28)
  expect attached.at(slot).resolve(slot, Field.of_local(28)) == Word.of_sealed(slot, 28)
}

test "an image is refused if an import is missing or has changed" {
  (a, b) = (image("A", 1), image("B", 1))
  c = image("C", 1, [a, b])
  var attached = Attachments()
  _ = attached.attach(a)
  expect attached.attach(c) fails :missing("B", "C")
  _ = attached.attach(image("B", 2))
  expect attached.attach(c) fails :changed("B", "C")
  expect attached.version_of("C") is none
}

test "an image can be attached twice, but not beside another version of itself" {
  var attached = Attachments()
  slot = attached.attach(image("A", 1))
  expect attached.attach(image("A", 1)) == slot
  expect attached.attach(image("A", 2)) fails :name_taken("A")
}

test "a forged image that imports one module twice is detached along with it" {
  a = image("A", 1)
  var attached = Attachments()
  slots = [attached.attach(a), attached.attach(image("B", 1, [a, a]))]
  for slot in slots { attached.let_go(slot) }
  expect attached.detach_unneeded([false, true]).is_empty()
  expect attached.detach_unneeded([false, false]) == ["A", "B"] and attached.names().is_empty()
}

test "an image that's removed makes way for another version, and its imports stay" {
  a = image("A", 1)
  var attached = Attachments()
  for it in [a, image("B", 1, [a]), image("B", 1, [a])] { _ = attached.attach(it) }
  attached.remove("C")
  attached.remove("B")
  expect attached.names() == ["A"]
  attached.remove("A")
  _ = attached.attach(image("A", 2))
  expect attached.version_of("A") == image("A", 2).digest
}

test "an image can't be removed from under its importer" {
  sim.allow_panics(1)
  expect tasks.isolated(() => {
    a = image("A", 1)
    var attached = Attachments()
    for it in [a, image("B", 1, [a])] { _ = attached.attach(it) }
    attached.remove("A")
  }) fails tasks.StopReport { .. }
}
