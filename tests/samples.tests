// Small modules for the tests. An atom only has bytes, and a pair only has two fields.
import layered_heap { Image, Module, Session, Small, Value }
import ../examples/recheck { Shelf }

// The name and the bytes of each of some exported atoms.
pub type Atoms = [(Text, Text)]

// A module's name, and that of one of its exports.
pub type ExportName = (Str, Str)

// Builds one module, in a session that has these images.
pub type Author { pub session: Session, modules: Map<Text, Module> = Map() }

pub fn Author.new(images: [Image] = []) -> Author {
  var author = Author { session: Session() }
  for image in images { author.modules[image.name()] = author.session.attach(image) }
  author
}

pub fn Author.atom(edit self, text: Str) -> Value { @session.allocate(0, bytes: text) }

pub fn Author.pair(edit self, a: Value, b: Value) -> Value { @session.allocate(1, [a, b]) }

pub fn Author.find(self, module: Str, name: Str) -> Value {
  @session.lookup(@modules[module], name) else panic("there's no such export")
}

pub fn Author.seal(self, name: Str, exports: [(Text, Value)]) -> Image {
  @session.seal(name, Map.of_pairs(exports))
}

fn Author.atoms(edit self, atoms: Atoms) -> List<(Text, Value)> {
  atoms.map(((name, text)) => (name, @atom(text)))
}

pub fn atom_module(module: Str, name: Str, text: Str) -> Image {
  var author = Author()
  atom = author.atom(text)
  author.seal(module, [(name, atom)])
}

// Seals a module whose one export is that of an import, which is the last of `below`.
pub fn alias(module: Str, name: Str, below: [Image], used: Str) -> Image {
  author = Author(below)
  author.seal(module, [(name, author.find(below[below.size - 1].name(), used))])
}

// This is like `alias`, but exports the pair of that export and a number, and perhaps some atoms.
pub fn numbered(
  module: Str,
  name: Str,
  below: [Image],
  used: Str,
  n: Small,
  atoms: Atoms = [],
) -> Image {
  var author = Author(below), exports = author.atoms(atoms)
  imported = author.find(below[below.size - 1].name(), used)
  exports.push((name, author.pair(imported, Value.of_int(n))))
  author.seal(module, exports)
}

// Seals Both, which exports the pair of two exports of the modules below.
pub fn both(name: Str, below: [Image], left: ExportName, right: ExportName) -> Image {
  var author = Author(below)
  pair = author.pair(author.find(left.0, left.1), author.find(right.0, right.1))
  author.seal("Both", [(name, pair)])
}

// Seals Nat, which exports ("succ", `zero`) under each of `ones`, and some atoms.
pub fn nat(
  ones: [Text] = ["one"],
  atoms: Atoms = [("zero", "zero"), ("spare", "spare")],
  zero: Str = "zero",
) -> Image {
  var author = Author(), exports = author.atoms(atoms)
  (head, argument) = (author.atom("succ"), author.atom(zero))
  one = author.pair(head, argument)
  for name in ones { exports.push((name, one)) }
  author.seal("Nat", exports)
}

// This Nat only exports t and f. User links to the first, and Side to the second.
pub fn nat_with_t(bytes: Str) -> Image { nat(ones: [], atoms: [("t", bytes), ("f", "f")]) }

pub fn user_of(base: Image) -> Image { numbered("User", "u", [base], "t", 1) }

pub fn side_of(base: Image) -> Image { numbered("Side", "s", [base], "f", 1) }

// Returns a library of seven modules, sealed from the bottom up. Each comes after its imports.
pub fn arithmetic(zero: Str, plus: Str = "+") -> Shelf {
  var shelf: Shelf = Map.of_pairs([("Nat", nat(atoms: [], zero: zero))])
  for name in ["Sums", "Odd", "Both", "Side", "Far", "Words"] {
    shelf[name] = check_arithmetic(name, shelf, plus)
  }

  shelf
}

// Stands for a checker, and seals one of that library's modules against the images on the shelf.
pub fn check_arithmetic(name: Str, shelf: Shelf, plus: Str = "+") -> Image {
  base = shelf["Nat"]
  match name {
    "Sums" => numbered(name, "two", [base], "one", 2, [("plus", plus)])
    "Odd" => numbered(name, "three", [base], "one", 3)
    "Both" => both("pair", [base, shelf["Sums"], shelf["Odd"]], ("Odd", "three"), ("Sums", "plus"))
    "Side" => numbered(name, "op", [base, shelf["Sums"]], "plus", 0)
    "Far" => alias(name, "f", [base, shelf["Sums"], shelf["Side"]], "op")
    "Words" => atom_module(name, "a", "a")
    else => panic("the library has no such module")
  }
}
