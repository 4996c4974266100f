# Reviews

## 2027-01-08, at 5efc319
**No bug found.** Six gaps are listed below for the owner, and each was seen in a run.

### What I tried
I called the package from another project, and compared it with a separate model of FORMAT.md and
the update's rules. They agreed every time.
- 8,700 random sessions, with 137,000 collections and 132,000 seals, a third of them with cycles. I
  compared images byte for byte, all that was read back, what expired and what was detached. They
  had names that were empty, long, not ASCII or held a NUL, the extreme integers, objects on both
  sides of the long header, and `max_size` exactly met and one byte short.
- 40,000 random libraries with 20 steps each, against both the model and a repeated `update`. Those
  included stale, repeated and wholly new versions, moved exports and changed imports.
- One image cut short at every length, with each bit flipped, and twice over. All were refused.
- Sealing and updating eight awkward cyclic graphs, of 500,000 and then 2 million objects, and
  collecting among 16 million changing roots. Time grew about in step with size. The slowest seal
  and the slowest update each took about 3 s for a million objects.

I didn't try images near 4 GiB.

### For the owner to decide, worst first
1. **A changed re-export goes unnoticed.** Nat exports t and f, Alias exports x, which is Nat's t
   itself, and User exports (Alias's x, 1). With a new Alias whose x is f, User is `unchanged`. It
   attaches beside the new Alias and still says t, where a rebuild says f. README.md names this
   limit. Should a checker be able to record the modules that it read?
2. **README.md's loop doesn't reach the end of that library.** Change Nat's t instead, with a `check`
   that attaches what each module's source imports. Alias and User both need rechecking, the loop
   takes User first, and it fails with "Nat has changed since Alias was sealed". The text below the
   loop says to put such a module off, but the loop doesn't. Should it?
3. **A recheck that stops can't be started again.** After that failure, or any other in `check`, the
   loop has already overwritten old images on the shelf. Running it again is refused with
   `broken_import`: "the old library lacks the version of Nat that Alias was sealed against". Nothing
   tells the user to keep the old images until the end, and the demo overwrites its files in the same
   way. Should the examples keep them?
4. **Steps can take far more than twice a single update.** With a lemma added to each of the
   benchmark's 1,000 modules, they took 87 s against 11 s. NOTES.md already asks about that. But
   README.md's advice, to give all the edited modules on opening, doesn't always work. If C imports
   B, which imports A, opening with an edited A and C is refused with `not_current`, unless C was
   sealed against the relinked B, and getting that takes an update or a rebuild.
5. **A module that imports all the others makes the steps quadratic.** With N tiny modules to recheck
   and one that links to them all, the steps took 0.03 s for 1,000, 0.75 s for 5,000 and 29 s for
   20,000, where a single update took 0.06 s. Each step returns that module's whole `waiting` list,
   as the ticket asks. Does a library that large matter?
6. **An audited image can still make an update panic.** The old Nat exports p = ("x", 1). A hand-made
   new Nat has that p, and also q, a second copy of "x". It loads and passes `audit`, and `update`
   panics with "two objects were wrongly matched". The ticket allows that, but README.md told users
   to audit a stranger's images before an update as if that were enough, and NOTES.md only warns of
   a panic for a forgery that `audit` would refuse.

### What's called proved
I read each sentence against its claims, and found none false. The proofs of updating say less than
a reader might think. In a scratch copy, the claims on `hand_in`, `judge` and `verdict_for` were still
proved when links kept their old offsets, when a step didn't judge its waiting importers again, and
when it tried to keep a module that needs rechecking as current. So that's all only tested.

## 2027-01-08, a second review, at de45759
**No bug found.** I looked where the first review didn't. Six more gaps are listed below, and each
was seen in a run.

### What I tried
All but the first and the last of these called the package from another project.
- slow/limits.stet, with the largest images and objects. It passed.
- Images of 4.29 GB with 43 million small objects, with and without a cycle, sealed from a working
  heap of 4.8 GB after many collections. Both loaded, passed `audit` and read back in full.
- 5 million forgeries with a right digest, of which 2 million attached and 470,000 passed `audit`. I
  read all that those exported, linked to it and detached them, with no panic.
- 200,000 rounds of attaching and detaching in one session, with a `find` that sometimes failed, or
  gave nothing, the wrong version, the wrong module or bytes that were cut short. A refusal left
  nothing attached, the last round's reference stayed expired, and memory stayed level.
- 2,000 numbered sessions with no grant, sharing images in a parallel loop. Their images and steps
  matched a plain loop's. Two copies of an open update didn't affect each other.
- 240 images on both sides of the digest's 256 KiB chunks. Their digests matched a separate SHA-256,
  and a development build on one core gave the same bytes as an optimized one on four.
- Updating a module with a million exports, all linked to, and then with every name moved to another
  object. The verdicts and the relinked bytes were right, and no update took over 1.4 s.
- The demo twice in one folder, and then through a link to it, with an image cut short.

### For the owner to decide, worst first
1. **A module can be relinked though a rebuild would say something else.** Nat exports limit = 5 and
   p = ("a", "b"). If User exports (Nat's p, Nat's limit), and limit becomes 6, User is `relinked`
   and still says 5. If it only used limit, it's `unchanged`. If User exports (p's first field, 1),
   and p becomes ("b", "a"), it's `relinked` and says "a", where a rebuild says "b". The rules ask
   for this, and README.md names the limit. But its recheck loop checks none of these modules again,
   and taking a definition apart is ordinary work for a checker. Should README.md tell a checker to
   export each object that it looked up, and to keep integer exports in objects?
2. **A closed image decides what's accepted until the next collection.** Attach Nat and close it.
   Then call `attach_with_imports` with a `find` that gives a changed Nat. The stale User is
   accepted, and `find` isn't asked. A User that was rebuilt against the new Nat is refused, with
   "Nat has changed since User was sealed", which blames the one image that's up to date. After a
   `collect`, the two answers swap. NOTES.md says to collect first, but README.md only advises that
   to get memory back. Should it warn of this, or the error name the attached version?
3. **Steps are slow when modules have many imports, even in a library of ordinary size.** Each
   module links to K earlier ones, or all if there are fewer, and all need rechecking. With 1,000
   tiny modules, the steps took 0.4 s for K = 50, 5 s for 200 and 35 s for 1,000, where a single
   update took at most 0.23 s. With 5,000 and K = 400, they took 102 s against 0.6 s. With 1,000
   modules of 10,000 objects and K = 200, they took 8.0 s against 2.9 s. This widens the first
   review's fifth gap. It isn't counted as a bug, since the ticket asks for each changed `waiting`
   list, and only limits the time on the benchmark. Should a step be able to leave those lists out?
4. **A check that fails can pin an image for the rest of the session.** Attach Nat, and fail before
   `close`, as on a mistyped name. Nat stays attached through every collection, and a new Nat is
   refused with "another version of Nat is attached". No call can give up the lost hold. The comment
   on `Module` says that a dropped one stays, but README.md doesn't. Should there be a way out?
5. **Auditing each image as it arrives is quadratic.** `audit` checks all the attached images every
   time. Calling it after each of 1,000 attaches, with 10,000 objects in each image, took 68 s,
   against 0.13 s for one call at the end. Should it remember the images that have passed?
6. **Replacing a module takes about 12 times its image's size in memory, beyond the two images.**
   With one export added to a chain of 40 million objects, in 640 MB, the update peaked at 9 GB and
   took 39 s. For 10 million, that was 2.2 GB and 7.6 s. At that rate, such an image near 4 GiB
   would need about 60 GB. Should README.md give that cost?
