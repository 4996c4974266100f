// README.md shows this file, from its import on.
import layered_heap { Image, Update }

pub type Shelf = Map<Text, Image>

// These modules need rechecking, but each one's source imports a module that never became current.
pub data PutOff { modules: List<Text> }

pub fn recheck_library<E>(
  edit shelf: Shelf,
  edited: Image,
  source_imports: Map<Text, List<Text>>,
  check: fn(Str, Shelf) -> Image fails E,
) {
  claim if fails { identical(shelf, old shelf) }

  var update = Update(shelf.values(), [edited]), changes = update.verdicts()
  var work = Work { imports_left: source_imports }
  work.make_current(edited)
  loop {
    for name, verdict in changes {
      match verdict {
        :waiting(_) => {}
        :unchanged => work.make_current(shelf[name])
        :recheck(_) => work.due.push(name)
        :relinked(image) => work.make_current(image)
      }
    }

    next = work.next_to_check() else break
    checked = check(next, work.current)
    changes = update.hand_in(checked)
    work.make_current(checked)
  }

  modules = update.verdicts().filter((_, verdict) => verdict is :recheck(_)).keys()
  if not modules.is_empty() { fail PutOff { modules } }
  shelf = work.current
}

type Work {
  current: Shelf = Map(),
  due: List<Text> = [],
  // Each source's imports, less those that have been looked at.
  imports_left: Map<Text, List<Text>>,
  // The modules that are put off, by the import that they need next.
  put_off: Map<Text, List<Text>> = Map(),
}

fn Work.make_current(edit self, image: Image) {
  @current[image.name()] = image
  @due.append(@put_off.swap_remove(image.name()) else [])
}

// Returns a module that's due, and whose source's imports are all current.
fn Work.next_to_check(edit self) -> Text? {
  loop {
    name = try @due.pop()
    needed = @imports_left[name].pop() else return name
    if @current.has(needed) {
      @due.push(name)
    } else {
      @put_off.get_or_insert(needed, []).push(name)
    }
  }
}
