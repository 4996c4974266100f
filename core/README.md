# What's where in core/
The calls in layered_heap.stet and api/ do their work here. In each row, start with the first file.

| Job | Files |
|-|-|
| The working heap | space, word |
| Collecting | collector, survivors |
| Loading, reading and writing an image's bytes | format, contents, writer |
| Sealing | sealing, draft, marks, packed, twins, links, and for cycles, cycles and partition |
| Attaching and auditing | attachments, dependencies, audit |
| Updating | updating, old_library, matching, and for an open update, stepping |
| The words and the lemmas that claims use, which are never compiled | proofs/ |
