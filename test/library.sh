#!/bin/sh
# Builds a library of ten million objects, and checks two of its modules, in an optimized build. The
# answers are those of the package before it was tuned, and cover every byte of every image.
set -e
stet build bench/library.stet -o tmp/library-bench
tmp/library-bench 1000 2 > tmp/library-answers
diff - tmp/library-answers <<END
9,950,818 sealed objects in 136,681,493 bytes
checksum 333197268, images 352d7f61ceddebd0
END

# Then it adds a lemma to the lowest module, and updates the others.
tmp/library-bench 1000 update > tmp/library-answers
diff - tmp/library-answers <<END
999 of 999 modules relinked to the bytes of a rebuild
END
