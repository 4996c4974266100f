# Notes

## Open questions about the spec
- **Is it enough for a checker's exports to reach a looked-up object through an imported one?** The
  ticket's advice only says "reach", but the verdicts' rules only check the names of an object
  that's linked to. If Nat exports p = ("a", "b") and c = "b", and User looks up both but only links
  to p, it's relinked when c becomes "c". The rules stay, so README.md advises a link to each object
  that was looked up.

## Rules that must always hold
1. A collection never loses or alters anything that I can still reach from a root.
2. What I read from an image is what I exported.
3. Equal exports give the same bytes, whatever the order of allocation and whatever garbage was
   present, and in every version of this package.
4. Sealed objects never change, and never point into the working heap.
5. An image is refused if any image it depends on is missing or has changed. Attaching never relinks
   it.
6. Attaching and collecting never visit a sealed object, and sealing never copies one.
7. An image stays attached while anything needs it, and the first collection after that detaches
   it.
8. A session never takes another session's reference, root or module for one of its own.
9. Whatever I read through a relinked image is what I read through the old one, down through its
   imports.
10. A relinked image is byte for byte what sealing the same exports against the current versions
    gives.
11. After an update, and after each step of an open one, the current versions can all be attached in
    one session.
12. After each step, in whichever order they come, all the verdicts and images are those that
    repeating the update gives.
13. A refused step changes nothing.
14. README.md's loop either leaves my whole library up to date, or fails and leaves it as it was.
15. With a checker that follows README.md's advice, and reads only what it looks up and finds, that
    loop ends with the bytes of a full rebuild.

## Other rules
- An image imports only the images that its exports point into. To depend on another, export one of
  its objects.
- Sealing is refused if the image would depend, however indirectly, on one with its own name, since
  no session could attach it.
- A module's name is part of its image, so the same exports under two names give different bytes.
- Sealing merges equal objects, so two working objects that `==` tells apart may be one in the image.
- Sealing leaves the session as it was. To use the sealed copy, attach the image.
- A module's or an export's name can be any text. A caller that makes paths from names has to check
  them.
- If an update could be refused for several reasons, a name that's there twice comes first, then an
  old image's import, and then a new version's. Which modules it names depends only on the images.
- A new version is refused if one of its imports has no current version: one that's waiting, needs
  rechecking, or is in neither list.
- A new version may import other modules than the old one did, even one that used to import it.
- Only the object that a link points to has to keep its export names. The objects that it leads to
  only have to match, and any object may gain names.
- An update needn't cope with images that `seal` didn't make. It may panic on a forgery that `audit`
  would refuse, and relinking doesn't merge or reorder the objects of one that passes.
- A step may replace an unchanged or a relinked module too. Its importers are then judged again from
  their old images, so they can go back to waiting, or to unchanged.
- A module may be handed in again, whether its earlier new version came in a step or on opening.
- No limit on the steps' time covers a library in which every module was edited.
- A relinked verdict has changed if its image has.
- If a step could be refused for several reasons, it names the first of its own imports that isn't
  current. Failing that, it names the first in byte order of the earlier new versions that import
  its module, either directly or through unchanged and relinked ones.
