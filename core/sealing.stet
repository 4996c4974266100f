// Copies what some exports reach into an image. Equal objects are stored once, and their order
// comes from the exports' names and the fields alone. No address affects the bytes.
import ./attachments { Attachments }
import ./cycles
import ./draft { Copied, Draft }
import ./format { Export, Import }
import ./links
import ./proofs/parts { NamedTerm }
import ./proofs/terms { World }
import ./space { Space }
import ./word { Word }

pub data NamedWord { name: Str, word: Word }

// The image would depend on another of the same name, so no session could ever attach it.
pub data ImportsItself {}

pub spec fn world_of(space: Space, attached: Attachments) -> World {
  claim result.has_distinct_sources()

  World { heap: space.objects, sources: attached.sources() }
}

pub spec fn terms_of(exports: [NamedWord], world: World) -> [NamedTerm] {
  exports.map(entry => NamedTerm { name: entry.name, term: world.term_of(entry.word) else :int(0) })
}

// The exports have to be in order of their names.
pub fn seal(
  space: Space,
  attached: Attachments,
  name: Str,
  exports: [NamedWord],
  max_size: Size,
) -> List<u8> {
  spec world = world_of(space, attached)
  spec wanted = terms_of(exports, world)
  spec is_proper = space.is_sound()
    and every entry in exports { world.term_of(entry.word) is not none }
  claim if succeeds {
    any imports: List<Import> { format.is_image_of(result, name, imports) }
  }

  claim if succeeds and is_proper { parts.for_exports(name, wanted).are_in(result) }
  claim if succeeds and is_proper { terms.can_be_read_back(wanted.map(entry => entry.term)) }

  roots = exports.map(entry => entry.word)
  var draft = Draft(space, roots.size, max_size, proof_only(world))
  draft.add_roots(space, roots)
  Copied { out, targets, root_fields } = if draft.labels.is_empty() {
    draft.into_copied()
  } else {
    cycles.copy_all(draft)
  }

  (link_table, slots) = links.tables_for(targets)
  if attached.depends_on(slots, name) { fail ImportsItself {} }
  imports = slots.map(slot => {
    imported = attached.at(slot).contents
    Import { name: imported.name, digest: imported.digest }
  })

  named =
    List.filled_by(exports.size, at => Export { name: exports[at].name, field: root_fields[at] })
  spec made = parts.for_exports(name, wanted)
  proof if is_proper {
    prove world.terms_of(roots) == wanted.map(entry => entry.term)
    prove terms.sealed(world.terms_of(roots))
      == terms.Plain { items: out.items, links: world.links_for(targets), fields: root_fields }
    world.slots_stand_for_sources(targets.map(target => target.slot()))
    prove world.links_for(targets).map(link => link.source)
      == targets.map(target => target.slot()).map(slot => world.source_in(slot))
    prove imports == made.imports
    prove link_table == made.links
    prove named == made.exports
  }

  out.finish(name, imports, link_table, named)
}
