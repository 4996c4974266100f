# layered_heap
This package is a garbage-collected heap for programs that keep reloading the same unchanging data,
such as the terms of a proof library. You build objects in a **session**, which **seals** what a
module's exports reach into a compact, read-only **image**. Later sessions **attach** that image and
read it in place, link to it from new images without copying it, and collect only their own working
heap. When a module changes, an **update** gives each of the others a **verdict**, such as that it
needs checking again, or that it has only been **relinked** to the new version.

## A first example
In your own project, run `stet add PATH/TO/THIS/FOLDER local/layered_heap`, and write
`may use Random.below` under its entry in package.stet. Then save this program as first.stet. It
seals a module in one session, and builds on that module in another.

```stet
import local/layered_heap { Image, Session, Value }

fn main() {
  // An object has a kind (0 to 255), fields and bytes. A field is an object or a small integer.
  var first = Session()
  zero = first.allocate(0, bytes: "zero")
  _ = first.allocate(0, bytes: "scratch work, which is left behind")
  image = first.seal("Numbers", Map.of_pairs([("zero", zero)]))
  saved = copy image.bytes()  // A real program would keep these in a file.

  var later = Session()
  numbers = later.attach(Image.load(saved))
  imported = later.lookup(numbers, "zero") else panic("Numbers exports zero")
  pair = later.root(later.allocate(1, [imported, Value.of_int(42)]))

  // This moves the working objects, so fetch the pair from its root afterward.
  later.collect()
  pairs = later.seal("Pairs", Map.of_pairs([("pair", later.get(pair))]))
  Console.print("{pairs.object_count()} object, with a link into {pairs.imports()[0]}")

  later.release(pair)
  later.close(numbers)
  Console.print("detached {later.collect().detached[0]}")
}
```

`stet run first.stet` prints:

```text
1 object, with a link into Numbers
detached Numbers
```

demo/main.stet is a longer example, with a folder of images and a dependency that's updated. Build
it with `stet build demo/main.stet -o tmp/demo`, and run `tmp/demo tmp/library`.

## What's proved, and what's only tested
Only `Image.load` is proved never to panic. The other proofs say what's true when a call returns.
They assume that a session is only given its own values and roots, and that different bytes have
different SHA-256 digests. The claims are on the calls in layered_heap.stet and api/.

**This is proved of the working heap.**
- An object reads back as it was allocated or last changed, and a root holds what it was last given.
  No call makes or changes any other object or root, except that `collect` moves them.
- No call returns an expired reference. Only a collection makes one expire, and it then stays so.
- A collection keeps all that the roots reach, with the same contents, sharing and cycles, and frees
  every other object.

**This is proved of sealing.**
- If no export reaches a cycle, the image is byte for byte the one that FORMAT.md describes. So
  equal exports give the same bytes, the imports are just the images that are pointed into, and no
  sealed object is copied.
- If no export reaches a cycle, what you read is what you exported, and no other name is found. What
  pointed into an import still leads to the same place, in the same version of that import.
- Cycles or not, `Image.load` accepts what `seal` made, and gives the same image again.
- No image points into the working heap, whatever its bytes, and no call changes an attached one.

**This is proved of loading and attaching.**
- `Image.load` accepts only bytes that start with the signature and end in the digest of the rest.
  It accepts all such bytes that follow FORMAT.md, with the name and the imports that they give.
- An attached image's imports are always attached too, in the versions that it was sealed against.
  `attach` succeeds exactly when they are, and no other version of the image is. A refusal changes
  nothing.
- `attach_with_imports` attaches the image and all that it depends on, or else changes nothing. It
  succeeds if the images fit together. This is proved for the `find` functions in this project, and
  not for yours. That it succeeds is only proved for those that do no input or output.
- Only a collection detaches an image. It does so exactly if no `Module` holds the image, no root or
  surviving object points into it, and no image that stays imports it.

**Of updating, just the bookkeeping is proved.** A step hands one more new version to an open
update.
- Each old module has a verdict until it's replaced, and no other module has one. Verdicts come in
  byte order.
- Relinking an image that `seal` made keeps its name, objects and exports, byte for byte, and the
  names of its imports. `Image.load` accepts the result.
- A step only accepts an image that was sealed against the current versions of its imports. The
  image becomes current, and other modules' new versions stay current. The step returns exactly the
  other verdicts that it changed, less those of modules that were waiting and still are.
- A refused step changes nothing, and if the loop below fails, your library is as it was.

**The following is only tested,** mostly by comparing random cases with slow, plain models. The
scripts in test/ also try images of over 64 MiB, and libraries of ten million objects.
- If an export reaches a cycle, the module's exports still read back, equal ones give the same
  bytes, and the right imports are recorded.
- A correct call doesn't panic or hang, and `seal` refuses just the images that are too large or
  would import their own name.
- Each module gets the right verdict, with the right names in it, and doesn't count as current while
  it's waiting or needs rechecking. An update is refused just when it should be, and the order of
  its lists doesn't matter.
- A relinked image reads as the old one did, and has the bytes that sealing would give.
- Steps in any order give the verdicts and images of a repeated update, and are refused just when
  that would be.
- The loop below leaves all of a good library up to date, and with the checker below, it ends with
  the bytes of a full rebuild. A test keeps this page's examples the same as those in examples/.
- Attaching, collecting and linking visit no sealed object.
- `audit` refuses forgeries that are unsafe to read, and accepts what `seal` made.
- Regular series of objects or links, such as aligned ranges, don't crowd sealing's hash tables.
- A `Collection` has the right counts and names, a refusal gives the right error, and `imports`,
  `export_names` and `attached_names` list the right names.

**Some mistakes are checked on every call,** which panics if a reference has expired, if a
reference, root or module is another session's, if a field doesn't exist, or if you change a sealed
object. It's proved that no call leaves out the check of a reference, root or module. That the check
tells sessions apart is only tested. It relies on their ids of 62 bits being far apart, which is all
but certain. But if you give two sessions the same number, one's reference may read the wrong object
in the other, with no panic.

**Every update and every step checks** that the current versions can all be attached together, which
is how a stale new version is refused. It's proved that none leaves that out, for images that `seal`
made. Each match that's found in a changed module is also checked, and a wrong one is a panic. That
check trusts the matches that were found in the module's imports.

## The calls
| To | Call on a Session |
|-|-|
| Make, read and change objects | `allocate`, `kind`, `field_count`, `field`, `bytes`, `set_field` |
| Keep a value across collections | `root`, `get`, `set`, `release` |
| Collect | `collect`, whenever `is_collection_due` says so. Nothing else ever collects |
| Make an image | `seal`, and then save `image.bytes()`. `Image.load` takes them back |
| Use an image | `attach` or `attach_with_imports`, then `lookup`, and at last `close` |
| Check images from a stranger | `audit` |

- **References expire.** `collect` ends every `Value` that refers to a working object, so keep those
  in a `Root`. A reference into an image lasts until the image is detached. Using an expired one
  panics.
- **A Value, Root or Module belongs to its session,** and passing it to another panics. Only an
  integer or an `Image` can go from one to the next. A session can't be copied.
- **An image is detached** by the first collection at which no `Module` holds it, nothing live
  points into it, and no image that stays imports it. `is_collection_due` only looks at the working
  heap, so to get a closed image's memory back, call `collect` yourself.
- **A `Module` that's never closed keeps its image attached** until the session ends, so no other
  version can be attached.
- **An attached version is used ahead of any that you offer, even once it's closed.** A session has
  one version of each module, and `attach_with_imports` only asks `find` for those that it lacks. So
  "User was sealed against another version of Nat" may mean that either one is out of date. To
  switch versions, close each `Module` of the old one and of the images that depend on it, release
  the roots that lead into any of them, and call `collect`. Or start a new session.
- **Equal exports give the same bytes,** however they were allocated or shared, and however their
  cycles are unrolled. An imported object is equal only to itself. FORMAT.md describes the bytes.
- **`Image.load` hashes the bytes,** so damage is refused. A hash can't show who made an image, and
  reading a forged one may panic unless `audit` has passed. An `Image` can be attached to any number
  of sessions, which share its memory.
- **Sizes have limits.** An integer in a field has 31 bits. An object has under 2^27 fields and 2^28
  bytes, and an image has under 4 GiB.

The package does no input or output. `Session()` draws one random number, only to tell itself from
other sessions. `Session.numbered(n)` takes your number instead, so it needs no grant and works in
a parallel loop. Give each session a different one.

## Updating a library
When a module changes, attaching refuses every image that depends on it. `update(library,
new_versions)` takes two lists of images, and finds which of those modules really need checking
again. It changes no image and needs no session. New versions may include wholly new modules.

A module's **current version** is the new one that you gave, or else its unchanged or relinked
image. Each old module that you didn't replace gets the first verdict that applies. Verdicts, and
the names in each, are in byte order.

| Verdict | When |
|-|-|
| `waiting(imports)` | Those imports have no current version |
| `unchanged` | Each import's current version is the one that it was sealed against |
| `recheck(imports)` | Some of its links into those imports can't be carried over |
| `relinked(image)` | Every link was carried over. The image is what sealing the same exports against the current versions gives |

- **Keep the old images until every module has a current version.** An update compares against the
  whole old library. If you overwrite part of it and then a check fails, the rest was sealed against
  versions that are gone, so it can't be attached, and every later update is refused. Saving the new
  images can stop halfway too, so to survive that, save them in a new folder and then switch to it.
- **A link is carried over** to the matching object in its import's current version. Two objects
  match if they're in modules of the same name, have the same kind, bytes and number of fields, and
  each pair of fields holds equal integers or matching objects, cycles included. If the import
  exported the linked object, it also has to export the match under every one of the same names.
- **An update keeps terms, and can't know what else a checker read.** An image doesn't record that
  its checker looked at an integer export, found that a name was absent, used a term that the
  exports don't reach, or got an object through another module's name for it. The next section
  shows how to record most of those.
- **The whole update is refused** with `named_twice` if either list has a name twice, with
  `broken_import` if an old image's import is missing from the old library or differs from the one
  there, and with `not_current` if a new version wasn't sealed against the current versions of its
  imports. No answer or refusal depends on the order of either list.
- **An update is only for images that `seal` made.** It may panic on a forgery, even one that passes
  `audit`.

### Recording what a checker read
An update only sees links. So to keep a module from going stale, have your checker do two things.
1. **Wrap each integer or imported object that it exports for others** in an object of its own.
   Whoever looks that name up then has something in this module to link to.
2. **Make its exports reach every object that it looked up,** even one that it only read, or took a
   part of. An export or one of its own objects has to point right at it. Reaching it through
   another imported object isn't enough, since an update only checks the names of linked objects.

```stet
import local/layered_heap { Image, Module, Session, Small, Value }

// No term has this kind.
const wrapper: u8 = 2

// Checks one module. `used` has each object that it has looked up.
pub data Checker { session: Session, used: List<Value> = [] }

pub fn Checker.find(edit self, module: Module, name: Str) -> Value? {
  found = try @session.lookup(module, name)
  @used.push(found)
  if @session.kind(found) == wrapper { @session.field(found, 0) } else { found }
}

pub fn Checker.seal(edit self, module: Str, exports: [(Text, Value)]) -> Image {
  require exports.all(((name, _)) => name != "used")

  var all = Map<Text, Value>()
  for (name, value) in exports {
    is_own_object = value.to_int() is none and not value.is_sealed()
    all[name] = if is_own_object { value } else { @session.allocate(wrapper, [value]) }
  }

  all["used"] = @session.allocate(1, @used)
  @session.seal(module, all)
}

fn check_nat(limit: Small) -> Image {
  var checker = Checker { session: Session() }
  checker.seal("Nat", [("limit", Value.of_int(limit))])
}

fn main() {
  nat = check_nat(5)
  var checker = Checker { session: Session() }
  module = checker.session.attach(nat)
  limit = checker.find(module, "limit") else panic("Nat exports limit")
  user = checker.seal("User", [("u", limit)])

  if layered_heap.update([nat, user], [check_nat(6)])["User"] is :recheck(imports) {
    Console.print("check User again, against {imports[0]}")
  }
}
```

That program prints `check User again, against Nat`. If every module is checked like that, and its
checker reads only what it looks up and finds, the loop below ends with the bytes of a full rebuild.
Reading all that those objects lead to is fine.

**This still misses** whatever else the answer depended on, so decide for yourself when to check
such a module again:
- a name that was absent, as when a checker tries each import in turn, or refuses a name that an
  import already has. If the name appears later, the module is still `unchanged` or `relinked`
- what an image says about itself, such as `export_names`, `imports` or `digest`
- anything outside the images, such as the module's source, or the checker's version and options

### Rechecking to the end
`Update(library, new_versions)` opens an update that you can go on with. It has the same verdicts
and refusals as `update`, and `verdicts()` returns them as they stand. `hand_in(image)` makes one
more new version current, of an old module or a wholly new one. That module then has no verdict, and
you get back the other verdicts that changed, in byte order, except for modules that were waiting
and still are.

Here `shelf` has the library's images by name, and `check` is your checker, which seals a module
against the current versions that it's given. For every module, `source_imports` lists those that
its source imports, which means all that `check` asks for by name. The shelf is only changed at the
very end, so after any failure you still have the old images that running the loop again needs.

```stet
import local/layered_heap { Image, Update }

pub type Shelf = Map<Text, Image>

// These modules need rechecking, but each one's source imports a module that never became current.
pub data PutOff { modules: List<Text> }

pub fn recheck_library<E>(
  edit shelf: Shelf,
  edited: Image,
  source_imports: Map<Text, List<Text>>,
  check: fn(Str, Shelf) -> Image fails E,
) {
  claim if fails { identical(shelf, old shelf) }

  var update = Update(shelf.values(), [edited]), changes = update.verdicts()
  var work = Work { imports_left: source_imports }
  work.make_current(edited)
  loop {
    for name, verdict in changes {
      match verdict {
        :waiting(_) => {}
        :unchanged => work.make_current(shelf[name])
        :recheck(_) => work.due.push(name)
        :relinked(image) => work.make_current(image)
      }
    }

    next = work.next_to_check() else break
    checked = check(next, work.current)
    changes = update.hand_in(checked)
    work.make_current(checked)
  }

  modules = update.verdicts().filter((_, verdict) => verdict is :recheck(_)).keys()
  if not modules.is_empty() { fail PutOff { modules } }
  shelf = work.current
}

type Work {
  current: Shelf = Map(),
  due: List<Text> = [],
  // Each source's imports, less those that have been looked at.
  imports_left: Map<Text, List<Text>>,
  // The modules that are put off, by the import that they need next.
  put_off: Map<Text, List<Text>> = Map(),
}

fn Work.make_current(edit self, image: Image) {
  @current[image.name()] = image
  @due.append(@put_off.swap_remove(image.name()) else [])
}

// Returns a module that's due, and whose source's imports are all current.
fn Work.next_to_check(edit self) -> Text? {
  loop {
    name = try @due.pop()
    needed = @imports_left[name].pop() else return name
    if @current.has(needed) {
      @due.push(name)
    } else {
      @put_off.get_or_insert(needed, []).push(name)
    }
  }
}
```

- **A step gives what repeating `update` would,** with that image among the new versions. A verdict
  has changed even if only its names or its image have. But a step doesn't return a module that was
  waiting and still is, so ask `verdicts()` if you want to know just what it's waiting for.
- **A step is refused** with `not_current` if the image wasn't sealed against the current versions
  of its imports. It's also refused if an earlier new version depends on the version that it would
  replace, and then `needed_by` is that earlier one. A refused step changes nothing.
- **Verdicts only know the old images' imports,** and a source may import more. So the loop puts a
  module off until those are all current. If modules remain and none can be checked, it fails with
  `PutOff`, which names those that it put off, in byte order.

## Speed
BENCHMARKS.md has the measurements, and says how to repeat them.
- **Load images side by side if you know which you need,** by calling `Image.load` inside
  `parallel.map`. Loading is nearly all SHA-256, and an image of up to 256 KiB only uses one core.
- **Roots that you leave alone cost almost nothing.** A collection doesn't trace earlier survivors
  again until you change or release one of their roots, or set a field in one of them. It still
  frees all of the garbage.
- **Call `audit` once, after attaching all the images,** since it checks every one of them each
  time.
- **An update's time is about in step with the library's size,** but replacing a module of many
  small objects can take about ten times its image's size in memory.
- **Don't call `verdicts()` after each step in a large library,** since it lists all that every
  module is waiting for.
- **If you've edited many modules, give them all on opening.** A step that replaces a current
  version relinks all that depends on it, to return those images. But opening is refused if one of
  them was sealed against the old image of a module that then gets relinked. Leave that one out,
  seal it against the relinked image, and hand it in.
- **Limit the time that a stranger's terms get.** Sealing's hashes have no secret key, so objects
  that are chosen to collide take time that grows with the square of their number.
