import layered_heap { Image, Session }
import ./helpers { answer_to, export_of, layer }
import ./samples { nat_with_t, side_of, user_of }

// Top imports Left and Right, and they both import Base.
fn diamond() -> (Image, Map<Text, Image>) {
  base = layer("Base", "base")
  (left, right) = (layer("Left", "left", [base]), layer("Right", "right", [base]))
  top = layer("Top", "top", [base, left, right], 2)
  (top, Map.of_pairs([("Base", base), ("Left", left), ("Right", right)]))
}

test "each absent import is asked for once, and goes when its importer does" {
  (top, shelf) = diamond()
  var session = Session(), asked = List<Text>()
  module = session.attach_with_imports(top, name => {
    asked.push(name)
    shelf.get(name)
  })

  expect asked == ["Left", "Base", "Right"] and session.collect().detached.is_empty()
  right = session.field(export_of(session, module), 1)
  expect session.bytes(session.field(right, 0)) == "base".bytes
  session.close(module)
  expect session.collect().detached == ["Base", "Left", "Right", "Top"]
}

test "an import that's attached isn't asked for, but has to be the right version" {
  (_, shelf) = diamond()
  left = try shelf.get("Left")
  var session = Session(), stale = Session()
  _ = session.attach(layer("Base", "base"))
  _ = stale.attach(layer("Base", "edited"))
  expect session.attach_with_imports(left, _ => none) succeeds
  expect stale.attach_with_imports(left, name => shelf.get(name)) fails :changed("Base", "Left")
}

data DiskError {}

test "nothing is attached if anything is missing, changed or unreadable" {
  (top, shelf) = diamond()
  var session = Session(), partial = copy shelf, edited = copy shelf
  _ = partial.swap_remove("Right")
  edited["Base"] = layer("Base", "edited")
  expect session.attach_with_imports(top, name => partial.get(name)) fails :missing("Right", "Top")
  expect session.attach_with_imports(top, name => edited.get(name)) fails :changed("Base", "Left")
  expect session.attach_with_imports(top, name => {
    if name == "Right" { fail DiskError {} }
    shelf.get(name)
  }) fails DiskError {}

  expect session.attached_names().is_empty()
  _ = session.attach(layer("Top", "another"))
  expect session.attach_with_imports(top, name => shelf.get(name)) fails :name_taken("Top")
  expect session.attached_names() == ["Top"]
}

test "images from different builds that import each other are refused" {
  b = layer("B", "b", [layer("A", "a")])
  a = layer("A", "a", [layer("B", "b")])
  var session = Session()
  expect session.attach_with_imports(a, _ => b) fails :changed("B", "A")
}

fn answer_to_offer(edit session: Session, image: Image, offered: Image) -> Text {
  answer_to(() => session.attach_with_imports(image, _ => offered))
}

const another_version = "User was sealed against another version of Nat"

test "a closed version is used until a collection, and the refusal blames neither side" {
  (old_nat, new_nat) = (nat_with_t("t"), nat_with_t("true"))
  var session = Session()
  session.close(session.attach(old_nat))
  expect answer_to_offer(edit session, user_of(new_nat), new_nat) == another_version
  session.collect()
  expect answer_to_offer(edit session, user_of(old_nat), new_nat) == another_version
  expect answer_to_offer(edit session, user_of(new_nat), new_nat) == "accepted"
}

type Presence = held | closed | collected

test "an image has to fit the attached version, or else the offered one, whichever is newer" {
  versions = [nat_with_t("t"), nat_with_t("true")]
  (attached, offered, wanted) = (each(0..2), each(0..2), each(0..2))
  presence = each(Presence.all)
  var session = Session()
  module = session.attach(versions[attached])
  if presence != :held { session.close(module) }
  if presence == :collected { session.collect() }

  used = if presence == :collected { offered } else { attached }
  expect answer_to_offer(edit session, user_of(versions[wanted]), versions[offered])
    == if used == wanted { "accepted" } else { another_version }
}

test "an import has to be there, and another module can't stand in for it" {
  (user, side) = (user_of(nat_with_t("t")), side_of(nat_with_t("t")))
  var session = Session()
  expect answer_to(() => session.attach(user)) == "User imports Nat, which is missing"
  expect answer_to_offer(edit session, user, side) == another_version
  expect session.attached_names().is_empty()
}
