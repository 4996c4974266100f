# Reviews

## 2027-01-08, at 5efc319
**No bug found.** Six gaps are listed below for the owner, and each was seen in a run.

### What I tried
I called the package from another project, and compared it with a separate model of FORMAT.md and
the update's rules. They agreed every time.
- 8,700 random sessions, with 137,000 collections and 132,000 seals, a third of them with cycles. I
  compared images byte for byte, all that was read back, what expired and what was detached. They
  had names that were empty, long, not ASCII or held a NUL, the extreme integers, objects on both
  sides of the long header, and `max_size` exactly met and one byte short.
- 40,000 random libraries with 20 steps each, against both the model and a repeated `update`. Those
  included stale, repeated and wholly new versions, moved exports and changed imports.
- One image cut short at every length, with each bit flipped, and twice over. All were refused.
- Sealing and updating eight awkward cyclic graphs, of 500,000 and then 2 million objects, and
  collecting among 16 million changing roots. Time grew about in step with size. The slowest seal
  and the slowest update each took about 3 s for a million objects.

I didn't try images near 4 GiB.

### For the owner to decide, worst first
1. **A changed re-export goes unnoticed.** Nat exports t and f, Alias exports x, which is Nat's t
   itself, and User exports (Alias's x, 1). With a new Alias whose x is f, User is `unchanged`. It
   attaches beside the new Alias and still says t, where a rebuild says f. README.md names this
   limit. Should a checker be able to record the modules that it read?
2. **README.md's loop doesn't reach the end of that library.** Change Nat's t instead, with a `check`
   that attaches what each module's source imports. Alias and User both need rechecking, the loop
   takes User first, and it fails with "Nat has changed since Alias was sealed". The text below the
   loop says to put such a module off, but the loop doesn't. Should it?
3. **A recheck that stops can't be started again.** After that failure, or any other in `check`, the
   loop has already overwritten old images on the shelf. Running it again is refused with
   `broken_import`: "the old library lacks the version of Nat that Alias was sealed against". Nothing
   tells the user to keep the old images until the end, and the demo overwrites its files in the same
   way. Should the examples keep them?
4. **Steps can take far more than twice a single update.** With a lemma added to each of the
   benchmark's 1,000 modules, they took 87 s against 11 s. NOTES.md already asks about that. But
   README.md's advice, to give all the edited modules on opening, doesn't always work. If C imports
   B, which imports A, opening with an edited A and C is refused with `not_current`, unless C was
   sealed against the relinked B, and getting that takes an update or a rebuild.
5. **A module that imports all the others makes the steps quadratic.** With N tiny modules to recheck
   and one that links to them all, the steps took 0.03 s for 1,000, 0.75 s for 5,000 and 29 s for
   20,000, where a single update took 0.06 s. Each step returns that module's whole `waiting` list,
   as the ticket asks. Does a library that large matter?
6. **An audited image can still make an update panic.** The old Nat exports p = ("x", 1). A hand-made
   new Nat has that p, and also q, a second copy of "x". It loads and passes `audit`, and `update`
   panics with "two objects were wrongly matched". The ticket allows that, but README.md told users
   to audit a stranger's images before an update as if that were enough, and NOTES.md only warns of
   a panic for a forgery that `audit` would refuse.

### What's called proved
I read each sentence against its claims, and found none false. The proofs of updating say less than
a reader might think. In a scratch copy, the claims on `hand_in`, `judge` and `verdict_for` were still
proved when links kept their old offsets, when a step didn't judge its waiting importers again, and
when it tried to keep a module that needs rechecking as current. So that's all only tested.
