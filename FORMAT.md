# The image format
Numbers are little-endian and have 32 bits, unless this says otherwise. An offset counts bytes from
the start of the image.

| Part | What it holds |
|-|-|
| Header | `LHEAPIM`, the version as one byte (1), the number of objects, and the offsets of the next four parts after the objects |
| Objects | End to end, from offset 28 |
| Links | For each: the position of an import, and the offset of an object in that import |
| Exports | For each, in byte order of their names: a field, and the offset where its name ends |
| Names | The exports' names, end to end, in UTF-8 |
| Manifest | The module's name, and then each import's name and digest. A name is its length in LEB128, and then UTF-8 |
| Digest | 32 bytes. All that comes before is cut into chunks of 256 KiB, and this is the SHA-256 of their SHA-256s |

An **object** is a header, its fields, and its bytes, padded with zeros to a multiple of 4. From its
lowest bit, the header has the kind (8 bits), a flag, the number of fields (11 bits) and the number
of bytes (12 bits). If either count doesn't fit, the flag is set, both are 0, and the two real
counts follow the header.

A **field** is `2n + 1` for the signed integer n, the offset of an object in this image, or `4i + 2`
for link number i.

## One image for equal exports
No two objects in an image are equal, and their order is fixed. Start from the exports, in order of
their names, and take each object's fields from first to last.

- If the exports reach no cycle, the walk is depth first, and an object comes after its children.
- Otherwise it's breadth first, and the objects are in the order that they're first met.

Links and imports are numbered in the order that the same walk first meets them.
