# Notes

## Open questions about the spec
- **When are two modules' exports equal?** Taken to mean: the same names, leading to the same
  kinds, bytes and integers however far the fields are followed, whatever is shared and however a
  cycle is unrolled. An object of an imported image counts as *that object*. So a link to it and a
  look-alike rebuilt in the working heap give different images, since only one depends on the
  import, and telling that they match would mean tracing sealed data.
- **May loading hash an image, if attaching mustn't visit its objects?** Taken to be yes, since
  nothing else would notice that a dependency's bytes have changed. The bytes are hashed once, when
  they become an `Image`. Attaching that to any number of sessions reads no object.

## Rules that must always hold
1. A collection never loses or alters anything that I can still reach from a root.
2. What I read from an image is what I exported.
3. Equal exports give the same bytes, whatever the order of allocation and whatever garbage was
   present.
4. Sealed objects never change, and never point into the working heap.
5. An image is refused if any image it depends on is missing or has changed.
6. Attaching and collecting never visit a sealed object, and sealing never copies one.
7. An image stays attached while anything needs it, and the first collection after that detaches
   it.
