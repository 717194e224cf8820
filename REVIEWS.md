# Reviews

## 2027-01-08, after loose dots
**No bug found.**

### What was tried
All of it went through the public calls, from a separate project that added the package as README.md says.
- **Answers,** against a brute force in C++ that shares no code with the package. It compared every pair, fraction, float and cut point (also from a filtered, reversed and doubled list), and the whole network with dots attached and loose. All agreed, on about 240,000 small and medium drawings and 34 of 26,000 to 48,000 segments, spread over 1, 2, 3 and 8 threads. They mixed shared ends, overlaps, near-parallels, stars, dots on and beside lines, and the ends of the `i32` range. Small networks were also checked for edges that cross or pass over a vertex. Another 16 large drawings, of 3 to 28 million pairs, were only timed.
- **Growth,** on 26 shapes at 50,000 and 400,000 segments, each also turned on its side: nested rings, spokes, combs, full-range diagonals, and bundles of lines among many dots. None grew like the square, and no call took 2 s.
- **README.md's** three examples print what it says. A network of 40 million segments took 23 s. A million loose dots on the large map added 11% to 38% over six runs on a busy machine, and about 20% in the middle ones.

### For the owner to decide
README.md or NOTES.md allows each of these, but a user could be hurt by it.
1. **Many segments at one point make `network` slow and large, though its answer is tiny.** (0,0,10,1) with 40,000 copies of the dot (4,0,4,0) has 3 vertices, and takes 13 s and 6.5 GB. Twice the copies take four times both, so 100,000 would need about 40 GB. Markers that are all placed at one town center could do that. With `dots: :loose` it takes 14 ms. But 20,000 lines that share an end take 4.4 s and 1.6 GB either way. Rule 6 allows it, since they really meet.
2. **A loose dot that's exactly on an edge splits it.** (0,0,10,0), (4,0,4,0) gives the route [0,1,2] and two edges, where the ticket's words give [0,2] and one. So a label on a level or upright road still changes its edges, though not its shape. This is the open question in NOTES.md.
3. **`cut_points` gives wrong points without warning if `found` is stale.** Find the intersections of (0,0,10,0), (1,-1,2,1), (2,-1,1,1), move the first to (0,50,10,50), and ask for its cuts. The answer is (3/2, 0), which is 50 units off it. README.md doesn't warn of this.
4. **Lines less than a unit apart make a network that grows like the square.** The 8,000 lines (0, k, 1, k + 10^9) never meet, yet have 64 million vertices in their routes and take 3 GB.
