# Reviews

## 2027-01-08, after loose dots
**No bug found.**

### What was tried
All of it went through the public calls, from a separate project that added the package as README.md says.
- **Answers,** against a brute force in C++ that shares no code with the package. It compared every pair, fraction, float and cut point (also from a filtered, reversed and doubled list), and the whole network with dots attached and loose. All agreed, on about 240,000 small and medium drawings and 34 of 26,000 to 48,000 segments, spread over 1, 2, 3 and 8 threads. They mixed shared ends, overlaps, near-parallels, stars, dots on and beside lines, and the ends of the `i32` range. Small networks were also checked for edges that cross or pass over a vertex. Another 16 large drawings, of 3 to 28 million pairs, were only timed.
- **Growth,** on 26 shapes at 50,000 and 400,000 segments, each also turned on its side: nested rings, spokes, combs, full-range diagonals, and bundles of lines among many dots. None grew like the square, and no call took 2 s.
- **README.md's** three examples print what it says. A network of 40 million segments took 23 s. A million loose dots on the large map added 11% to 38% over six runs on a busy machine, and about 20% in the middle ones.

### For the owner to decide
README.md or NOTES.md allows each of these, but a user could be hurt by it.
1. **Many segments at one point make `network` slow and large, though its answer is tiny.** (0,0,10,1) with 40,000 copies of the dot (4,0,4,0) has 3 vertices, and takes 13 s and 6.5 GB. Twice the copies take four times both, so 100,000 would need about 40 GB. Markers that are all placed at one town center could do that. With `dots: :loose` it takes 14 ms. But 20,000 lines that share an end take 4.4 s and 1.6 GB either way. Rule 6 allows it, since they really meet.
2. **A loose dot that's exactly on an edge splits it.** (0,0,10,0), (4,0,4,0) gives the route [0,1,2] and two edges, where the ticket's words give [0,2] and one. So a label on a level or upright road still changes its edges, though not its shape. This is the open question in NOTES.md.
3. **`cut_points` gives wrong points without warning if `found` is stale.** Find the intersections of (0,0,10,0), (1,-1,2,1), (2,-1,1,1), move the first to (0,50,10,50), and ask for its cuts. The answer is (3/2, 0), which is 50 units off it. README.md doesn't warn of this.
4. **Lines less than a unit apart make a network that grows like the square.** The 8,000 lines (0, k, 1, k + 10^9) never meet, yet have 64 million vertices in their routes and take 3 GB.

## 2027-01-08, a second review
**One bug found: a program that imports the package can't be released.** No wrong answer was found.

### The bug
**Input.** README.md's first example, in a new project, with stet 20270105-b000e3838:
```sh
stet new app tool && cd app && rm -f src/* test/*
stet add PATH/TO/crossings me/crossings
# Save README.md's first example as src/main.stet.
stet release
```
**The right answer** is a release in out/. SPEC.md asks for "a package that other programs import", and README.md says to add it this way. A release is how a Stet program ships, and this one has no claim of its own to prove.

**What happened.** It exits with 1 and builds nothing:
```text
deps/me.crossings/core/search.stet:101: not proved: `search_strip` calls it, and doesn't prove it. The search reached its limit at line 125.
  It couldn't prove `are_in(strip, pieces)`.
...
release: FAILED: the claim at deps/me.crossings/core/search.stet:101 isn't proved.
```
- All three of README.md's examples fail so, which covers `intersections` and both kinds of `network`. A program that only calls `meeting` is released.
- With the first example, `stet prove` fails too. It doesn't help to pass `--fresh` or `--thorough`, to run `stet prove deps` first, or to copy in the package's proofs/found/.
- A caller's `stet release --lib wasm` and `--lib python` fail too. With loose dots they also name core/loose.stet:55, which Stet says may only follow from the first.
- These all pass, so they won't show it: `stet release` of the package itself and of demo/main.stet, and a caller's `stet build` and `stet prove deps`. No script in test/ adds the package to another project.

### What was tried
All of it went through a separate project. Answers were compared, by checksum, with a new checker in C++: pairs, fractions, floats, cut points and both kinds of network.
- **Other builds.** 3,000 drawings of up to 3,000 segments agreed natively, with `--no-avx512`, `--dev` and `--min`, and as JavaScript and Wasm. They also agreed when many calls ran at once, on up to 64 threads. They included Fibonacci slopes, products near 2^24, 2^52 and 2^63, lines through cells' corners, and the ends of the `i32` range.
- **Larger drawings.** 64 of up to 400,000 segments and 10 million pairs agreed, on 1 to 7 threads and, without AVX-512, on 33. For these the checker took the list of which pairs meet from the package, since that's proved, and worked out the rest.
- **Sizes near the machine's memory,** built from known answers: 450 million segments (70 s), a grid of 81 million crossings (11 s), and one line with 20 million cuts, along with its network (37 s). All were right.
- **A search for slow shapes.** Of about 20,000 drawings made from random formulas, 1,837 still had few pairs at 25,000 segments or more. The 70 slowest or fastest-growing were run again at 16 times the size, unless their pairs or routes grew too many, which left 50. None grew like the square, and no call took 3 s.

### For the owner to decide
The four points above are still open. This one is new:

5. **Cleaning a network's edges again and again can move a line a long way.** README.md says that it "can bend them further", but not how far. Take (0,0,4000,1001), and for each x from 1 to 3999 a post (x, y, x, y + 2), where y = x/4 + 1 + min(x, 4000 − x)/40, rounding each division down. It takes 132 cleanings to settle, and the line ends up 49 units from where it was drawn. Ten times the size gives 499 units. Drawings of 101 random lines settled within 4 cleanings, and the line that was followed moved less than 3 units. An app that cleans its drawing at every save would see lines creep.
