// README.md shows this file, from its import on.
import layered_heap { Image, Update }

pub type Shelf = Map<Text, Image>

pub fn recheck_library<E>(
  edit shelf: Shelf,
  edited: Image,
  check: fn(Str, Shelf) -> Image fails E,
) {
  claim if fails { identical(shelf, old shelf) }

  var update = Update(shelf.values(), [edited]), current = Shelf()
  current[edited.name()] = edited
  var changes = update.verdicts(), due = List<Text>()
  loop {
    for name, verdict in changes {
      match verdict {
        :waiting(_) => {}
        :unchanged => current[name] = shelf[name]
        :recheck(_) => due.push(name)
        :relinked(image) => current[name] = image
      }
    }

    next = due.pop() else break
    current[next] = check(next, current)
    changes = update.hand_in(current[next])
  }

  shelf = current
}
