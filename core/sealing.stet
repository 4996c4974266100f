// Copies what some exports reach into an image. Equal objects are stored once, and their order
// comes from the exports' names and the fields alone. No address affects the bytes.
import ./attachments { Attachments }
import ./cycles
import ./draft { Copied, Draft }
import ./format { Export, Import }
import ./links
import ./space { Space }
import ./terms { World }
import ./word { Word }

pub data NamedWord { name: Str, word: Word }

// The image would depend on another of the same name, so no session could ever attach it.
pub data ImportsItself {}

pub spec fn world_of(space: Space, attached: Attachments) -> World {
  claim result.has_distinct_sources()

  World { heap: space.objects, sources: attached.sources() }
}

// The exports have to be in order of their names.
pub fn seal(
  space: Space,
  attached: Attachments,
  name: Str,
  exports: [NamedWord],
  max_size: Size,
) -> List<u8> {
  roots = exports.map(entry => entry.word)
  var draft = Draft(space, roots.size, max_size, proof_only(world_of(space, attached)))
  draft.add_roots(space, roots)
  Copied { out, targets, root_fields } = if draft.labels.is_empty() {
    draft.into_copied()
  } else {
    cycles.copy_all(draft)
  }

  (link_table, slots) = links.tables_for(targets)
  if attached.depends_on(slots, name) { fail ImportsItself {} }
  imports = slots.map(slot => {
    imported = attached.at(slot).contents
    Import { name: imported.name, digest: imported.digest }
  })

  named =
    List.filled_by(exports.size, at => Export { name: exports[at].name, field: root_fields[at] })
  out.finish(name, imports, link_table, named)
}
