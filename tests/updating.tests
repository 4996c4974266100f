// Worked cases of a single update. updating_random.tests has random ones.
import layered_heap { Image, Session, Value, update }
import ./helpers { layer, relinked, summary }
import ./samples { Author, alias, atom_module, nat, nat_with_t, numbered }

fn nat_with_add() -> Image {
  nat(atoms: [("zero", "zero"), ("spare", "spare"), ("add", "add")])
}

fn sums(base: Image, has_own_succ: Bool = false) -> Image {
  var author = Author([base])
  one = author.find("Nat", "one")
  succ = if has_own_succ { author.atom("succ") } else { author.session.field(one, 0) }
  (two, plus) = (author.pair(succ, one), author.atom("+"))
  author.seal("Sums", [("two", two), ("plus", plus)])
}

fn top(base: Image, middle: Image) -> Image { numbered("Top", "goal", [base, middle], "two", 7) }

fn library_on(base: Image) -> List<Image> {
  middle = sums(base)
  side = alias("Side", "op", [base, middle], "plus")
  [base, middle, top(base, middle), side, atom_module("Words", "a", "a")]
}

const all_relinked = "Side relinked, Sums relinked, Top relinked, Words unchanged"
const sums_is_stale = "Side waiting (Sums), Sums recheck (Nat), Top waiting (Sums), Words unchanged"

test "a new export gets the importers relinked, to the bytes that building them again gives" {
  (library, base) = (library_on(nat()), nat_with_add())
  verdicts = update(library, [base])
  expect summary(verdicts) == all_relinked
  for rebuilt in library_on(base)[1..4] {
    expect relinked(verdicts, rebuilt.name()).bytes() == rebuilt.bytes()
  }

  var session = Session()
  _ = session.attach(base)
  expect session.attach(library[1]) fails :changed("Nat", "Sums")
}

test "an export that nothing links to may go" {
  expect summary(update(library_on(nat()), [nat(atoms: [])])) == all_relinked
}

test "nothing changes if the new version equals the old, or there's none" {
  others = "Side unchanged, Sums unchanged, Top unchanged, Words unchanged"
  expect summary(update(library_on(nat()), [nat()])) == others
  expect summary(update(library_on(nat()), [])) == "Nat unchanged, {others}"
  expect update([], []).is_empty() and update([], [nat()]).is_empty()
}

test "a changed term is rechecked one layer at a time" {
  (library, base) = (library_on(nat()), nat(zero: "0"))
  expect summary(update(library, [base])) == sums_is_stale
  expect summary(update(library, [base, sums(base)]))
    == "Side relinked, Top recheck (Sums), Words unchanged"
}

test "a linked object has to keep every name that it had" {
  renamed = nat(["old_one"], [("zero", "zero"), ("spare", "spare"), ("one", "1")])
  expect summary(update(library_on(nat()), [renamed])) == sums_is_stale
  expect summary(update(library_on(nat(["one", "unit"])), [nat()])) == sums_is_stale
  expect summary(update(library_on(nat()), [nat(["one", "unit"])])) == all_relinked
}

test "but one that's only reached through it needn't" {
  base = nat(["one", "unit"])
  expect summary(update(library_on(base), [nat(), sums(nat())]))
    == "Side relinked, Top relinked, Words unchanged"
}

test "a look-alike in another module is no match" {
  expect summary(update(library_on(nat()), [sums(nat(), has_own_succ: true)]))
    == "Nat unchanged, Side relinked, Top recheck (Sums), Words unchanged"
}

test "nor is one at the same offset in another import, and the imports' order doesn't matter" {
  (a, b) = (layer("A", "same"), layer("B", "same"))
  middle = layer("Middle", "middle", [a])
  library = [a, b, middle, layer("Top", "top", [a, middle])]
  expect summary(update(library, [layer("Middle", "middle", [b])]))
    == "A unchanged, B unchanged, Top recheck (Middle)"

  var author = Author([a, b])
  it = author.session.allocate(2, [author.find("A", "it")], "middle")
  wider = author.seal("Middle", [("b", author.find("B", "it")), ("it", it)])
  expect wider.imports() == ["B", "A"]
  expect summary(update(library, [wider])) == "A unchanged, B unchanged, Top relinked"
}

fn ring(number: layered_heap.Small, exports_a: Bool = false) -> Image {
  var author = Author()
  b = author.session.allocate(2, [Value.of_int(0), Value.of_int(number)])
  r = author.session.allocate(1, [b])
  author.session.set_field(b, 0, r)
  a = author.atom("a")
  author.seal("Ring", if exports_a { [("r", r), ("a", a)] } else { [("r", r)] })
}

fn user_of_ring(base: Image) -> Image {
  author = Author([base])
  author.seal("User", [("u", author.session.field(author.find("Ring", "r"), 0))])
}

test "a link into a cycle is carried over, unless any of the cycle has changed" {
  (library, larger) = ([ring(5), user_of_ring(ring(5))], ring(5, exports_a: true))
  expect relinked(update(library, [larger]), "User").bytes() == user_of_ring(larger).bytes()
  expect summary(update(library, [ring(6)])) == "User recheck (Ring)"
}

test "an update is refused if the images don't fit together" {
  (library, base) = (library_on(nat()), nat_with_add())
  expect update(library[1..], []) fails :broken_import("Nat", "Sums")
  expect update(library[1..], [nat()]) fails :broken_import("Nat", "Sums")
  expect update([base] + library[1..], []) fails :broken_import("Nat", "Sums")
  expect update(library, [base, library[1]]) fails :not_current("Nat", "Sums")
  expect update(library, [base, each(base, nat())]) fails :named_twice("Nat")
  expect update(library + [atom_module("Words", "a", "a")], []) fails :named_twice("Words")
}

test "a new version may be sealed against a relinked image" {
  (library, base) = (library_on(nat()), nat_with_add())
  middle = relinked(update(library, [base]), "Sums")
  expect summary(update(library, [base, top(base, middle)]))
    == "Side relinked, Sums relinked, Words unchanged"
}

test "but not against a module that has no current version" {
  (library, base) = (library_on(nat()), nat(zero: "0"))
  expect update(library, [base, top(base, sums(base))]) fails :not_current("Sums", "Top")
  expect update([], [library[1]]) fails :not_current("Nat", "Sums")
}

test "a refusal names the stale module, and not an importer that would have been right" {
  base = nat_with_add()
  (middle, upper) = (sums(base), top(base, sums(base)))
  author = Author([base, middle, upper])
  above = author.seal("Above", [("it", author.find("Top", "goal"))])
  expect summary(update(library_on(nat()), [above, base, middle]))
    == "Side relinked, Top relinked, Words unchanged"
  expect update(library_on(nat()), [above, middle]) fails :not_current("Nat", "Sums")
}

test "two modules may swap places, but can't import each other" {
  (a, b) = (layer("A", "a"), layer("B", "b"))
  library = [a, layer("B", "b", [a])]
  a_on_b = layer("A", "a", [b])
  expect update(library, [a_on_b, b]).is_empty()
  expect update(library, [a_on_b]) fails :not_current("B", "A")
}

// Exports a wrapped integer as limit, a pair of atoms as p, and perhaps another atom as c.
fn limits(limit: layered_heap.Small, first: Str, second: Str, c: Text? = none) -> Image {
  var author = Author()
  wrapped = author.session.allocate(2, [Value.of_int(limit)])
  (a, b) = (author.atom(first), author.atom(second))
  var exports: List<(Text, Value)> = [("limit", wrapped), ("p", author.pair(a, b))]
  if c is some(text) { exports.push(("c", author.atom(text))) }
  author.seal("Nat", exports)
}

fn user_of_limits(base: Image) -> Image {
  var author = Author([base])
  (limit, p) = (author.find("Nat", "limit"), author.find("Nat", "p"))
  u = author.pair(author.session.field(p, 0), author.session.field(limit, 0))
  used = author.pair(limit, p)
  author.seal("User", [("u", u), ("used", used)])
}

test "a module that exports what it looked up is rechecked just when that changes" {
  (base, larger) = (limits(5, "a", "b"), limits(5, "a", "b", c: "c"))
  library = [base, user_of_limits(base)]
  expect summary(update(library, [limits(6, "a", "b")])) == "User recheck (Nat)"
  expect summary(update(library, [limits(5, "b", "a")])) == "User recheck (Nat)"
  expect relinked(update(library, [larger]), "User").bytes() == user_of_limits(larger).bytes()
}

test "reaching an export only through an imported object doesn't keep its name" {
  base = limits(5, "a", "b", c: "b")
  expect summary(update([base, user_of_limits(base)], [limits(5, "a", "b", c: "c")]))
    == "User relinked"
}

fn wrapping_alias(base: Image, name: Str) -> Image {
  var author = Author([base])
  x = author.session.allocate(2, [author.find("Nat", name)])
  author.seal("Alias", [("x", x)])
}

test "a wrapped re-export that names another object gets its user rechecked" {
  base = nat_with_t("t")
  middle = wrapping_alias(base, "t")
  var author = Author([base, middle])
  x = author.find("Alias", "x")
  u = author.pair(author.session.field(x, 0), Value.of_int(1))
  library = [base, middle, author.seal("User", [("u", u), ("used", x)])]
  expect summary(update(library, [wrapping_alias(base, "f")]))
    == "Nat unchanged, User recheck (Alias)"
}
