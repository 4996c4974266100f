// The words that the claims on sessions and their images use. Nothing here is compiled.
part of layered_heap

// The bytes follow FORMAT.md, and all that the image says about itself comes from them.
spec fn Image.is_well_formed(self) -> Bool {
  @contents.is_read_from(@bytes()) and format.is_image_of(@bytes(), @name(), @contents.imports)
}

// The memory holds the objects that the claims speak of, no field dangles, and the tiers are right.
spec fn Session.is_sound(self) -> Bool {
  @space.is_sound() and layout.is_closed(@space.objects) and @collector.is_sound(@space.objects)
}

spec fn Session.owns(self, root: Root) -> Bool { @id <= root.key < @id + @collector.root_count() }

// Returns what a root of this session holds, unless it has been released.
spec fn Session.held_by(self, root: Root) -> Word? {
  if @owns(root) and @collector.is_in_use(root.key - @id) {
    @collector.words().get(root.key - @id)
  } else {
    none
  }
}

// No root has been made, changed or released, except perhaps this one.
spec fn Session.keeps_other_roots(self, earlier: Session, changed: Root) -> Bool {
  every root: Root {
    root.key == changed.key or @held_by(root) == earlier.held_by(root)
  }
}

// The session could have returned this value: if it's a live working reference, its object exists.
spec fn Session.gave(self, value: Value) -> Bool {
  not value.word.is_working()
    or value.era < @era
    or (value.era == @era and layout.has_target(@space.objects, value.word))
}

// The reference isn't live, and the session has already used its era or serial number.
spec fn Session.has_expired(self, value: Value) -> Bool {
  not @is_live(value)
    and if value.word.is_working() { value.era < @era } else { @attached.has_used(value.era) }
}

spec fn Session.can_read(self, value: Value) -> Bool { @is_live(value) and value.to_int() is none }

// Returns the working object that a value refers to.
spec fn Session.object_of(self, value: Value) -> Object? {
  if value.word.is_working() and value.era == @era {
    layout.object_at(@space.objects, value.word.address())
  } else {
    none
  }
}

// The value is an integer or a live reference into an image, and reading from it gives the term.
spec fn Session.reads_as(self, value: Value, term: Term) -> Bool {
  @is_live(value) and match term {
    :node(_, _, _) => value.is_sealed()
      and @attached.in_slot(value.word.slot()) is some(home)
      and home.contents.spells(Field { bits: value.word.offset() }, term)
    _ => not value.word.is_working() and @world().unfolded(value.word, 0) == term
  }
}

// The exports' names, in byte order.
spec fn names_of(exports: Map<Text, Value>) -> [Text] {
  opaque

  claim every name: Text { result.has(name) == exports.has(name) }
  claim result.strictly_sorted((a, b) => a < b)

  exports.keys().sorted()
}

// Returns what a value means, or none if it reaches a cycle.
spec fn Session.term_of(self, value: Value) -> Term? { @world().term_of(value.word) }

spec fn Session.world(self) -> World { sealing.world_of(@space, @attached) }

spec fn Session.has_terms(self, exports: Map<Text, Value>) -> Bool {
  every _, value in exports { @term_of(value) is not none }
}

spec fn Session.term_named(self, exports: Map<Text, Value>, name: Text) -> Term? {
  @term_of(try exports.get(name))
}

spec fn Session.named_terms(self, exports: Map<Text, Value>) -> [NamedTerm] {
  names_of(exports).map(name => NamedTerm { name, term: @term_named(exports, name) else :int(0) })
}

// Two sessions may differ in all else: addresses, sharing, garbage, slots and the order of the map.
pub proof fn equal_exports_give_equal_bytes(
  name: Str,
  a: Session,
  exports_of_a: Map<Text, Value>,
  b: Session,
  exports_of_b: Map<Text, Value>,
) {
  require a.is_sound(), a.has_terms(exports_of_a), b.is_sound(), b.has_terms(exports_of_b)
  require every export: Text {
    a.term_named(exports_of_a, export) == b.term_named(exports_of_b, export)
  }

  claim if a.seal(name, exports_of_a) returns first and b.seal(name, exports_of_b) returns second {
    first.bytes() == second.bytes()
  }

  prove every export: Text { exports_of_a.has(export) == exports_of_b.has(export) }

  same_members_sorted(names_of(exports_of_a), names_of(exports_of_b), (x, y) => x < y)
  prove a.named_terms(exports_of_a) == b.named_terms(exports_of_b)

  if a.seal(name, exports_of_a) returns first and b.seal(name, exports_of_b) returns second {
    parts.for_exports(name, a.named_terms(exports_of_a))
      .fix_the_bytes(first.bytes(), second.bytes())
  }
}

// The module is this session's, and is a new hold on that image. No other image has gained one.
spec fn Session.holds_one_more(self, earlier: Session, module: Module, image: Image) -> Bool {
  module.session_id == @id
    and @attached.in_slot(module.slot) is some(attachment)
    and attachment.contents.digest == image.digest()
    and (earlier.version_of(image.name()) is not none
      or identical(attachment.contents, image.contents))
    and every slot: u32 {
      @attached.holds_on(slot)
        == earlier.attached.holds_on(slot) + if slot == module.slot { 1 } else { 0 }
    }
}
