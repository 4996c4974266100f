# Notes

## Open questions about the spec
- **Should closing an image make a collection due?** Taken to be no, since the spec doesn't say when
  an image is detached. So a caller who allocates little, and only collects when it's due, keeps
  every image that it has closed. The alternative is to count closed images' bytes toward the next
  collection, which would then come sooner.
- **Must sealing stay fast for terms that are made to slow it down?** Taken to be no. Its hashes
  have no secret key, so 80,000 leaves that are chosen to collide take 4 s, and twice as many take
  four times as long. The image is still right. The alternative is a keyed hash, with a random key
  for each session. That would change no image, but wouldn't protect a `Session.numbered`.
- **May the package ask for a grant, to tell sessions apart?** Taken to be yes. Without an effect,
  two fresh sessions are the same value, so neither could refuse the other's references. `Session()`
  now draws a random id, so an importer needs `may use Random.below`. `Session.numbered(n)` needs no
  grant, and leaves it to the caller to choose different numbers.
- **When are two modules' exports equal?** Taken to mean: the same names, leading to the same
  kinds, bytes and integers however far the fields are followed, whatever is shared and however a
  cycle is unrolled. An object of an imported image counts as *that object*. So a link to it and a
  look-alike rebuilt in the working heap give different images, since only one depends on the
  import, and telling that they match would mean tracing sealed data.
- **May loading hash an image, if attaching mustn't visit its objects?** Taken to be yes, since
  nothing else would notice that a dependency's bytes have changed. The bytes are hashed once, when
  they become an `Image`. Attaching that to any number of sessions reads no object.
- **Must equal exports give the same bytes in every version of this package?** Taken to be yes, since
  otherwise resealing an unchanged module would get its importers refused. So the digest stays
  SHA-256, though a faster hash would save much of the time that loading takes.

## Rules that must always hold
1. A collection never loses or alters anything that I can still reach from a root.
2. What I read from an image is what I exported.
3. Equal exports give the same bytes, whatever the order of allocation and whatever garbage was
   present.
4. Sealed objects never change, and never point into the working heap.
5. An image is refused if any image it depends on is missing or has changed.
6. Attaching and collecting never visit a sealed object, and sealing never copies one.
7. An image stays attached while anything needs it, and the first collection after that detaches
   it.
8. A session never takes another session's reference, root or module for one of its own.

## Other rules
- An image imports only the images that its exports point into. To depend on another, export one of
  its objects.
- A session has at most one version of each module's name. To switch versions, let go of the old one
  and collect first.
- Sealing is refused if the image would depend, however indirectly, on one with its own name, since
  no session could attach it.
- A module's name is part of its image, so the same exports under two names give different bytes.
- Sealing merges equal objects, so two working objects that `==` tells apart may be one in the image.
- Sealing leaves the session as it was. To use the sealed copy, attach the image.
- A module's or an export's name can be any text. A caller that makes paths from names has to check
  them.
