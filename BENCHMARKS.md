# Benchmarks
Each benchmark prints its answers to standard output, and its times to standard error.

## A proof library
Build the benchmark with `stet build bench/library.stet -o tmp/library-bench`, and run
`tmp/library-bench 1000 36`. That builds a library of 1,000 modules, with 10 million sealed objects
in 137 MB. It then checks 36 late modules, loading all the dependencies of each from their bytes.
These times are from a noisy virtual machine with four cores, and the peak memory is 314 MB.

| Job | Time in all |
|-|-|
| Load about 4 GB of images, one at a time | 2.3 s |
| Attach six modules and all that they import, in each session | 0.3 s |
| Look up a million exports | 0.15 s |
| Read a million sealed terms, and 450,000 working ones | 2.7 s |
| Allocate, with ten times as much scratch work as is kept | 0.85 s |
| Collect | 0.2 s |
| Seal | 0.9 s |
| The whole run, with the benchmark's own work | 7.9 s |

Calling `Image.load` inside `parallel.map` takes about 2 s off that run.

## Updates
- **An update's time is about in step with the library's size.** `tmp/library-bench 1000 update`
  adds a lemma to the lowest module, and relinks the other 999 in 0.2 s. Each module that you
  replace is compared in full with its old version, which takes 0.2 to 0.5 s for a million objects.
- **A step compares one module, and only visits the verdicts that it may change.** After the lowest
  module's theorems change, `tmp/library-bench 1000 steps` hands in all 1,000 in 8 to 10 s, and a
  single update that replaces them all takes about as long. If each is just what relinking gave, the
  steps take 0.1 s. test/steps.sh fails if they take over twice as long as the single update.
- **When every module needs rechecking, the steps' total time is about in step with the library's
  size, imports included.** Opening and all the steps take 1.3 s for 5,000 tiny modules of 400
  imports each, and 0.06 s if one module imports 20,000.
- **Handing in edited modules one by one is slower,** since each step relinks all that depends on
  its module. With a lemma added to every one of the 1,000, that takes 70 s, against 8 s at once.

## The other benchmarks
Each is built in the same way.
- bench/main.stet times a few very large modules, and takes arguments such as `10 30000`.
- bench/unusual.stet times tiny sessions, large objects and roots that keep changing.
- bench/updating.stet times updates and steps, with as many objects as its argument.
- bench/imports.stet times steps among modules with many imports, and test/imports.sh fails if
  they're too slow.
- slow/limits.stet tries the largest image and objects.
