// Worked cases of an update that stays open. updating_random.tests has random ones.
import layered_heap { Image, Update, Value, Verdict }
import ./helpers { answer_to, relinked, summary }
import ./samples {
  Author, ExportName, alias, arithmetic, atom_module, both, nat_with_t, numbered, side_of, user_of,
}

fn original() -> Map<Text, Image> { arithmetic("zero") }

fn rebuilt() -> Map<Text, Image> { arithmetic("0") }

fn opened() -> Update { Update(original().values(), [rebuilt()["Nat"]]) }

const on_opening = "Both waiting (Odd Sums), Far waiting (Side), Odd recheck (Nat), "
  + "Side waiting (Sums), Sums recheck (Nat), Words unchanged"

test "opening gives an update's verdicts" {
  expect summary(opened().verdicts()) == on_opening
  expect Update([], []).verdicts().is_empty()
}

test "opening is refused as an update is" {
  (library, base) = (original().values(), rebuilt()["Nat"])
  expect Update(library, [base, base]) fails :named_twice("Nat")
  expect Update(library[1..2], []) fails :broken_import("Nat", "Sums")
  expect Update(library, [base, original()["Sums"]]) fails :not_current("Nat", "Sums")
}

test "a module that's given on opening has to fit its import's relinked image, and not the old one" {
  (old_nat, new_nat) = (nat_with_t("t"), nat_with_t("true"))
  side = side_of(old_nat)
  library = [old_nat, side, numbered("Top", "g", [old_nat, side], "s", 1)]
  stale_top = numbered("Top", "g", [old_nat, side], "s", 2)
  expect answer_to(() => Update(library, [new_nat, stale_top]))
    == "the new Top wasn't sealed against the current version of Side"

  relinked_side = relinked(Update(library, [new_nat]).verdicts(), "Side")
  top = numbered("Top", "g", [new_nat, relinked_side], "s", 2)
  expect summary(Update(library, [new_nat, top]).verdicts()) == "Side relinked"
  expect answer_to(() => Update(library, [new_nat, new_nat])) == "a list of images has Nat twice"
  expect answer_to(() => Update([side], [new_nat]))
    == "the old library lacks the version of Nat that Side was sealed against"
}

const at_the_end = "Far relinked, Side relinked, Words unchanged"

fn are_rebuilt(verdicts: Map<Text, Verdict>) -> Bool {
  ["Far", "Side"].all(name => relinked(verdicts, name).bytes() == rebuilt()[name].bytes())
}

fn is_waiting(update: Update, module: Str, awaited: [Text]) -> Bool {
  update.verdicts()[module] is :waiting(imports) and imports == awaited
}

test "each step returns the verdicts that it changed" {
  var update = opened()
  changed = update.hand_in(rebuilt()["Sums"])
  expect summary(changed) == "Far relinked, Side relinked"
  expect are_rebuilt(changed) and is_waiting(update, "Both", ["Odd"])
  expect summary(update.hand_in(rebuilt()["Odd"])) == "Both recheck (Odd)"
  expect update.hand_in(rebuilt()["Both"]).is_empty()
  expect summary(update.verdicts()) == at_the_end and are_rebuilt(update.verdicts())
}

test "the steps can come in the other order" {
  var update = opened()
  expect update.hand_in(rebuilt()["Odd"]).is_empty() and is_waiting(update, "Both", ["Sums"])
  changed = update.hand_in(rebuilt()["Sums"])
  expect summary(changed) == "Both recheck (Odd), Far relinked, Side relinked"
  expect are_rebuilt(changed)
}

test "a stale or an early version is refused, and the update goes on" {
  var update = opened()
  expect update.hand_in(original()["Sums"]) fails :not_current("Nat", "Sums")
  expect summary(update.verdicts()) == on_opening
  _ = update.hand_in(rebuilt()["Odd"])
  expect update.hand_in(rebuilt()["Both"]) fails :not_current("Sums", "Both")
  _ = update.hand_in(rebuilt()["Sums"])
  expect update.hand_in(rebuilt()["Both"]).is_empty()
  expect summary(update.verdicts()) == at_the_end and are_rebuilt(update.verdicts())
}

test "a waiting module can be replaced by one that doesn't need its imports" {
  var update = opened()
  expect update.hand_in(atom_module("Both", "pair", "none")).is_empty()
  expect summary(update.hand_in(rebuilt()["Sums"])) == "Far relinked, Side relinked"
}

test "a wholly new module has to come before its importer" {
  words = original()["Words"]
  extra = numbered("Extra", "e", [words], "a", 1)
  odd = numbered("Odd", "three", [words, extra], "e", 3)
  var update = opened()
  expect update.hand_in(odd) fails :not_current("Extra", "Odd")
  expect update.hand_in(extra).is_empty()
  expect update.hand_in(odd).is_empty() and is_waiting(update, "Both", ["Sums"])
}

test "a module that's waiting for the same imports, or for fewer, isn't among the changes" {
  var update = opened()
  expect summary(update.hand_in(arithmetic("0", plus: "add")["Sums"])) == "Side recheck (Sums)"
  expect is_waiting(update, "Far", ["Side"]) and is_waiting(update, "Both", ["Odd"])
}

fn stack_on(base: Image, used: Str) -> List<Image> {
  middle = numbered("Sums", "two", [base], used, 2)
  [base, middle, alias("Top", "goal", [base, middle], "two")]
}

test "a link to another object at the same offset is no match" {
  var author = Author()
  (a, b) = (author.atom("a"), author.atom("b"))
  newer = stack_on(author.seal("Nat", [("a", a), ("b", b)]), "a")
  var update = Update(stack_on(atom_module("Nat", "b", "b"), "b"), newer[..2])
  expect summary(update.verdicts()) == "Top recheck (Sums)"
  expect update.hand_in(newer[2]).is_empty() and update.verdicts().is_empty()
}

test "an unchanged module can be replaced, and put back" {
  var update = Update(original().values(), [])
  expect summary(update.hand_in(rebuilt()["Nat"]))
    == "Both waiting (Odd Sums), Far waiting (Side), Odd recheck (Nat), Side waiting (Sums), "
      + "Sums recheck (Nat)"
  expect summary(update.verdicts()) == on_opening
  expect summary(update.hand_in(original()["Nat"]))
    == "Both unchanged, Far unchanged, Odd unchanged, Side unchanged, Sums unchanged"
}

test "handing in the current version only takes its verdict away" {
  var update = opened()
  side = relinked(update.hand_in(rebuilt()["Sums"]), "Side")
  for image in [side, side, original()["Words"]] { expect update.hand_in(image).is_empty() }
  expect summary(update.verdicts()) == "Both waiting (Odd), Far relinked, Odd recheck (Nat)"
}

test "a module that's relinked again is among the changes, with its newer image" {
  var update = opened()
  _ = update.hand_in(rebuilt()["Sums"])
  shorter = atom_module("Sums", "plus", "+")
  changed = update.hand_in(shorter)
  expect summary(changed) == "Far relinked, Side relinked"
  expect relinked(changed, "Side").bytes() == numbered("Side", "op", [shorter], "plus", 0).bytes()
}

test "a step can't outdate an earlier new version, even through a relinked module" {
  var update = opened()
  for name in ["Sums", "Far"] { _ = update.hand_in(rebuilt()[name]) }
  standing = summary(update.verdicts())
  expect update.hand_in(atom_module("Sums", "plus", "+")) fails :not_current("Side", "Far")
  expect update.hand_in(atom_module("Side", "op", "")) fails :not_current("Side", "Far")
  expect update.hand_in(original()["Nat"]) fails :not_current("Nat", "Sums")
  expect summary(update.verdicts()) == standing

  // Once Far is replaced by a version that imports nothing, it's no longer in the way.
  expect update.hand_in(atom_module("Far", "f", "")).is_empty()
  expect summary(update.hand_in(atom_module("Sums", "plus", "add"))) == "Side recheck (Sums)"
}

// Returns Nat, two modules that import it, and Both, which imports those.
fn diamond_on(
  base: Image,
  left: ExportName = ("Odd", "o"),
  right: ExportName = ("Sums", "s"),
) -> List<Image> {
  below: List<Image> = [
    base,
    numbered(left.0, left.1, [base], "t", 1),
    numbered(right.0, right.1, [base], "t", 2),
  ]
  below + [both("b", below, left, right)]
}

test "a step leaves out a module that's still waiting, but all the verdicts say what for" {
  var update = Update(diamond_on(nat_with_t("t")), [])
  newer = diamond_on(nat_with_t("true"))
  expect summary(update.hand_in(newer[0]))
    == "Both waiting (Odd Sums), Odd recheck (Nat), Sums recheck (Nat)"
  expect update.hand_in(newer[2]).is_empty()
  expect summary(update.verdicts()) == "Both waiting (Odd), Odd recheck (Nat)"
  expect summary(update.hand_in(newer[1])) == "Both recheck (Odd Sums)"
}

test "a waiting module can lose an import again, and then goes on waiting for it" {
  (a, b) = (atom_module("A", "it", "old"), atom_module("B", "it", "old"))
  below: List<Image> = [
    a,
    b,
    numbered("Odd", "three", [a], "it", 3),
    numbered("Sums", "plus", [b], "it", 2),
  ]
  top = both("pair", below, ("Odd", "three"), ("Sums", "plus"))
  (new_a, new_b) = (atom_module("A", "it", "new"), atom_module("B", "it", "new"))
  var update = Update(below + [top], [new_a, new_b])
  expect summary(update.hand_in(a)) == "Odd unchanged" and is_waiting(update, "Both", ["Sums"])
  expect summary(update.hand_in(new_a)) == "Odd recheck (A)"
  expect is_waiting(update, "Both", ["Odd", "Sums"])
  expect summary(update.hand_in(b)) == "Sums unchanged" and is_waiting(update, "Both", ["Odd"])
  expect summary(update.hand_in(a)) == "Both unchanged, Odd unchanged"
}

test "a refusal names the same earlier version, whichever was handed in first" {
  var update = Update(diamond_on(nat_with_t("t")), [])
  var edited = [
    numbered("Odd", "o", [nat_with_t("t")], "t", 1, [("c", "c")]),
    numbered("Sums", "s", [nat_with_t("t")], "t", 2, [("c", "c")]),
  ]
  if each(false, true) { edited.reverse() }
  for image in edited { _ = update.hand_in(image) }
  expect update.hand_in(nat_with_t("true")) fails :not_current("Nat", "Odd")
  expect summary(update.verdicts()) == "Both relinked, Nat unchanged"
}

test "a refusal names the first of the image's imports, and not the first in byte order" {
  newer = diamond_on(nat_with_t("true"), ("User", "u"), ("Odd", "o"))
  var update = Update(diamond_on(nat_with_t("t"), ("User", "u"), ("Odd", "o")), newer[..1])
  expect answer_to(() => update.hand_in(newer[3]))
    == "the new Both wasn't sealed against the current version of User"
  expect summary(update.verdicts())
    == "Both waiting (Odd User), Odd recheck (Nat), User recheck (Nat)"
}

test "a step in a copy of an update leaves the original alone" {
  (old_nat, new_nat) = (nat_with_t("t"), nat_with_t("true"))
  var update = Update([old_nat, user_of(old_nat)], []), copied = copy update
  expect summary(copied.hand_in(new_nat)) == "User recheck (Nat)"
  expect summary(update.verdicts()) == "Nat unchanged, User unchanged"
  expect update.hand_in(user_of(new_nat)) fails :not_current("Nat", "User")
  expect copied.hand_in(user_of(new_nat)).is_empty() and copied.verdicts().is_empty()
}
