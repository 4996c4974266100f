// Copies what some exports reach into an image. Equal objects are stored once, and their order
// comes from the exports' names and the fields alone. No address affects the bytes.
import ./attachments { Attachments }
import ./cycles
import ./format { Field, Import }
import ./links { Links }
import ./space { Space }
import ./word { Word }
import ./writer { Export, Writer }

pub data NamedWord { name: Str, word: Word }

// The image would depend on another of the same name, so no session could ever attach it.
pub data ImportsItself {}

// The exports have to be in order of their names.
pub fn seal(
  space: Space,
  attached: Attachments,
  name: Str,
  exports: [NamedWord],
  max_size: Size,
) -> List<u8> {
  var out = Writer(max_size), links = Links()
  roots = exports.map(entry => entry.word)
  fields = copy_acyclic(space, roots, edit links, edit out) else {
    (out, links) = (Writer(max_size), Links())
    cycles.copy_all(space, roots, edit links, edit out)
  }

  slots = links.import_slots()
  if attached.depends_on(slots, name) { fail ImportsItself {} }
  imports = slots.map(slot => {
    imported = attached.at(slot).contents
    Import { name: imported.name, digest: imported.digest }
  })

  named = List.filled_by(exports.size, at => Export { name: exports[at].name, field: fields[at] })
  out.finish(name, imports, links.table, named)
}

// Besides these, an object's mark can be its offset in the image.
const unseen: u32 = 0
const unfinished: u32 = 1

// An object that's waiting for a child, and the field that it will go on from.
type Frame { address: Size, next: Size }

// Writes each object after its children, and returns the roots as fields, or none if it meets a
// cycle. The stack is a list, since a term can be millions of objects deep.
fn copy_acyclic(space: Space, roots: [Word], edit links: Links, edit out: Writer) -> List<Field>? {
  var marks = List.filled(space.size() / 8, unseen), frames = List<Frame>()

  // This has the roots that are done, and then the fields so far of each unfinished object.
  var fields = List<Field>()
  for root in roots {
    if not root.is_working() {
      fields.push(links.field_for(root))
    } else if marks[root.address() / 8] != unseen {
      fields.push(Field.of_local(marks[root.address() / 8]))
    } else {
      if not copy_term(
        space,
        root.address(),
        edit marks,
        edit frames,
        edit fields,
        edit links,
        edit out,
      ) {
        return none
      }
    }
  }

  fields
}

// Writes an unseen object and all that it reaches, and pushes it on `fields`. Returns false if it
// meets a cycle.
fn copy_term(
  space: Space,
  start: Size,
  edit marks: [u32],
  edit frames: List<Frame>,
  edit fields: List<Field>,
  edit links: Links,
  edit out: Writer,
) -> Bool {
  var address = start, next = 0
  marks[address / 8] = unfinished
  loop {
    header = space.header(address)
    if next < header.field_count() {
      word = space.field(address, next)
      next += 1
      if not word.is_working() {
        fields.push(links.field_for(word))
        continue
      }

      mark = marks[word.address() / 8]
      if mark == unfinished { return false }
      if mark == unseen {
        frames.push(Frame { address, next })
        (address, next) = (word.address(), 0)
        marks[address / 8] = unfinished
      } else {
        fields.push(Field.of_local(mark))
      }
    } else {
      first = fields.size - header.field_count()
      offset = out.add_once(header.kind(), fields[first..], space.bytes(address))
      marks[address / 8] = u32(offset)
      fields.truncate(first)
      fields.push(Field.of_local(offset))
      parent = frames.pop() else return true
      (address, next) = (parent.address, parent.next)
    }
  }
}
