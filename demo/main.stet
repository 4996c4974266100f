// A tiny proof library. Each function below is a separate session, and they share only images,
// which are kept in the folder that's given as an argument.
import io
import layered_heap { Image, Module, Session, Value }

// The kinds of term. A constant has its name in its bytes, and an application has only fields.
const constant: u8 = 0
const application: u8 = 1

// allow(may-not-terminate): this demo's terms are shallow, and have no cycles.
fn show(session: Session, term: Value) -> Text {
  if session.kind(term) == constant { return session.bytes(term).utf8_lossy() }
  parts = List.filled_by(session.field_count(term), at => show(session, session.field(term, at)))
  "({parts.join(" ")})"
}

fn save(folder: Path, images: [Image]) {
  for image in images {
    (name, bytes) = (image.name(), image.bytes())
    io.save("{folder}/{name}.image", bytes)
    Console.print("sealed {name}: {image.object_count()} objects, {bytes.size} bytes")
  }
}

fn read_image(folder: Path, name: Str) -> Image? {
  bytes = io.read("{folder}/{name}.image") catch io.Error { reason: :missing, .. } { return none }
  Image.load(bytes)
}

data NoSuchName { name: Text }

fn import_module(edit session: Session, folder: Path, name: Str) -> Module {
  image = read_image(folder, name) else fail NoSuchName { name }
  session.attach_with_imports(image, needed => read_image(folder, needed))
}

fn find(session: Session, module: Module, name: Str) -> Value {
  session.lookup(module, name) else fail NoSuchName { name }
}

fn numbers_image(zero_name: Str, has_lemma: Bool = false) -> Image {
  var session = Session()
  zero = session.allocate(constant, bytes: zero_name)
  succ = session.allocate(constant, bytes: "succ")
  one = session.allocate(application, [succ, zero])
  _ = session.allocate(constant, bytes: "a failed attempt, which no export reaches")
  var exports: Map<Text, Value> = Map.of_pairs([("succ", succ), ("one", one)])
  if has_lemma {
    is_positive = session.allocate(constant, bytes: "positive")
    exports["lemma"] = session.allocate(application, [is_positive, one])
  }

  session.seal("Numbers", exports)
}

fn sums_image(base: Image) -> Image {
  var session = Session()
  numbers = session.attach(base)
  one = find(session, numbers, "one")
  two = session.allocate(application, [find(session, numbers, "succ"), one])
  plus = session.allocate(constant, bytes: "+")
  sum = session.allocate(application, [plus, one, one])
  equals = session.allocate(constant, bytes: "=")
  theorem = session.allocate(application, [equals, sum, two])
  session.seal("Sums", Map.of_pairs([("one_plus_one", theorem)]))
}

fn check_file(folder: Path) {
  var session = Session()
  sums = import_module(edit session, folder, "Sums")
  theorem = find(session, sums, "one_plus_one")
  Console.print("attached {session.attached_names().join(" and ")}: {show(session, theorem)}")

  // The goal points into Numbers, but not into Sums.
  one = session.field(session.field(theorem, 1), 1)
  is_odd = session.allocate(constant, bytes: "odd")
  goal = session.root(session.allocate(application, [is_odd, one]))
  for _ in 0..1000 {
    _ = session.allocate(application, [session.get(goal), theorem])
  }

  session.close(sums)

  report = session.collect()
  Console.print("kept {report.objects_kept} objects, and detached {report.detached.join(" and ")}")
  Console.print("the goal is still {show(session, session.get(goal))}")
}

// Saves a new version of Numbers, and the images that are relinked to it, but only if every module
// has a current version. Until then, the next update needs all of the old images.
fn update_numbers(folder: Path, numbers: Image) {
  library = ["Numbers", "Sums"].map(name => read_image(folder, name) else fail NoSuchName { name })
  var newer: List<Image> = [numbers]
  verdicts = layered_heap.update(library, newer)
  for name, verdict in verdicts {
    match verdict {
      :waiting(imports) => Console.print("{name} is waiting for {imports.join(" and ")}")
      :unchanged => Console.print("{name} is unchanged")
      :recheck(imports) => Console.print("{name} needs rechecking against {imports.join(" and ")}")
      :relinked(image) => {
        Console.print("{name} is relinked, and needs no checking")
        newer.push(image)
      }
    }
  }

  if verdicts.all((_, verdict) => verdict is :unchanged | :relinked(_)) {
    save(folder, newer)
  } else {
    Console.print("the folder keeps its old images")
  }
}

// Tries the folder's Sums with a version of Numbers that hasn't been saved.
fn attach_sums_to(folder: Path, numbers: Image) {
  var session = Session()
  _ = session.attach(numbers)
  _ = import_module(edit session, folder, "Sums")
}

fn main() -> u8 {
  [argument] = Env.args() else return io.report(2, "usage: demo FOLDER")
  folder: Path = "{argument}"
  io.make_folders(folder)
  numbers = numbers_image("zero")
  save(folder, [numbers, sums_image(numbers)])
  check_file(folder)

  // Numbers gains a lemma, and still has every term that Sums uses.
  update_numbers(folder, numbers_image("zero", has_lemma: true))
  check_file(folder)

  // One of those terms is edited, and Sums isn't rebuilt.
  edited = numbers_image("nought")
  update_numbers(folder, edited)
  attach_sums_to(folder, edited) catch layered_heap.AttachError(e) { Console.print("refused: {e}") }
  0
}
