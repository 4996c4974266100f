# Notes

## Rules that must always hold
1. A collection never loses or alters anything that I can still reach from a root.
2. What I read from an image is what I exported.
3. Equal exports give the same bytes, whatever the order of allocation and whatever garbage was
   present, and in every version of this package.
4. Sealed objects never change, and never point into the working heap.
5. Attaching refuses an image if any image that it depends on is missing or has changed.
6. Attaching and collecting never visit a sealed object, and sealing never copies one.
7. An image stays attached while anything needs it, and the first collection after that detaches
   it.
8. A session never takes another session's reference, root or module for one of its own.
9. A relinked image reads as the old one did, down through its imports, and is byte for byte what
   sealing the same exports against the current versions gives.
10. After an update, and after each step of an open one, the current versions can all be attached in
    one session.
11. In whichever order the steps come, each one either leaves the verdicts and images that repeating
    the update gives, or is refused and changes nothing.
12. README.md's loop either leaves my whole library up to date, or fails and leaves it as it was.
    With a checker that links directly to each object that it looked up, follows the rest of
    README.md's advice, and reads only what it looks up and finds, it ends with the bytes of a full
    rebuild.

## Other rules
- An image imports only the images that its exports point into. To depend on another, export one of
  its objects.
- Sealing is refused if the image would depend, however indirectly, on one with its own name, since
  no session could attach it.
- Sealing merges equal objects, so two working objects that `==` tells apart may be one in the
  image.
- Sealing doesn't change the session. To use the sealed copy, attach the image.
- A module's or an export's name can be any text, so a caller that makes paths from names has to
  check them. The module's name is part of its image, so the same exports under two names give
  different bytes.
- A new version may import any modules that have a current version, even one that used to import it.
- An update may panic on a forgery, even one that passes `audit`. If it relinks one, it doesn't
  merge or reorder its objects.
- A step may replace any module, even one that's unchanged or relinked, or that already has a new
  version. Its importers are then judged again from their old images, so they can go back to
  waiting, or to unchanged.
- If an update could be refused for several reasons, a name that's there twice comes first, then an
  old image's import, and then a new version's.
- If a step could be refused for several reasons, it names the first of its own imports that isn't
  current. Failing that, it names the first in byte order of the earlier new versions that import
  its module, either directly or through unchanged and relinked ones.
