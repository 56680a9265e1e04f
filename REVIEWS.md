# Reviews

## 2027-01-09, at c3d2e9f (after `batch --keep-going`)

I found two bugs, both of speed. I found no wrong answer, lost data or panic.

### Bugs

**1. A skipped overlap can cost 100 times as much as a line that goes through.** This draws a row of
suites, and then a facing row that's one unit too deep, so each suite runs into the one opposite:

    rows() { awk -v n=50000 -v depth=$1 'BEGIN {
      print "add-floor f", n * 10, 40
      for (i = 0; i < n; i++) print "add f n" i, i * 10, 20, 10, 20
      for (i = 0; i < n; i++) print "add f s" i, i * 10, 0, 10, depth }'; }
    floorspace good create; rows 15 | floorspace good batch --keep-going
    floorspace bad create; rows 21 | floorspace bad batch --keep-going 2> skipped

- Right: both take about the same time. TICKET.md says "A skipped line should cost about as little as
  one that goes through, also in a batch of 100,000 lines". README.md gives 3 microseconds for a
  skipped overlap in a batch that goes across a floor in order, as this one does.
- Seen: the good batch took 0.4 s and the bad one **42 s**, which is 830 microseconds for each skipped
  line. The time grows as the square: 0.4 s with `n=5000`, and 9 s with `n=25000`. With only every
  other suite of the second row too deep, it took 20 s.

**2. Good lines take minutes to load beside a long north-south aisle.** This is the good batch above,
with X and Y swapped:

    floorspace tall create
    awk -v n=50000 'BEGIN {
      print "add-floor f", 40, n * 10
      for (i = 0; i < n; i++) print "add f e" i, 20, i * 10, 20, 10
      for (i = 0; i < n; i++) print "add f w" i, 0, i * 10, 15, 10 }' > edits
    floorspace tall batch < edits

- Right: seconds at most. SPEC.md says that edits stay local, each of these suites has at most three
  others next to or facing it, and the same floor lying east-west loads in 0.4 s.
- Seen: **507 s** with `--keep-going`, and nothing skipped. A plain batch took 0.9 s with `n=2500`, 4 s
  with `n=5000` and 19 s with `n=10000`. Taking the two sides by turns, from the bottom up, took 199 s
  with `n=50000`. The plan is locked all that time.
- README.md does say that "cutting a long strip costs more", but gives 7 microseconds for an `add` in
  order, and has nothing on this under Limits.

Both need thousands of suites in one line. A square floor of 316 by 316 suites with gaps between them
loaded in 0.5 s, and skipped 100,000 overlaps in 0.3 s.

### For the owner to decide

I tried each of these. README.md or NOTES.md already names the first seven.
- **A skipped `fit` or `offer` makes its whole search,** though the ticket asks for cheap skips and
  gives `fit` as its example. On 100,000 suites, a `fit` that's wider than the floor took 36 ms, and
  one that found an early place took 0.1 ms. A skipped `offer` took 91 ms.
- **A run that's stopped while it lists skipped lines has already saved.** With a slow reader and a
  SIGTERM, the edits were in, and about 1,000 lines had been listed. Running the batch again doesn't
  give the list back, since its good `add` lines are now refused too.
- **A batch that's cut just after a newline is saved.** Cut between a `remove` and the `add` that
  replaces it, the suite was gone, with exit code 0.
- **Overlapping queries hold off a change.** Six loops of `check` kept an `add` waiting for all of
  their 15 s. The notice that it prints is the library's, and talks of WASI and `.saving~` files.
- **A journal can be more widely readable than its plan.** Beside a `pages` of mode 600, it had 644.
- **A page that goes back to an older version loses a suite silently.** On a plan of one page, a new
  suite was then accepted in its place, and `check` said ok.
- **A journal in format 1 is read beside the wrong format 1 `pages`.** With test/unfinished-1.journal
  beside test/format-1.pages, `floors` answered as if all were well, and `check` reported damage.
- **The list of skipped lines can be lost with no sign.** With `2> /dev/full`, the exit code is 5 and
  not 4. Should that list count as output?
- **`remove-floor` says "still has suites" of a floor that has only a corridor,** while `check` counts
  no suites there.

### What else I tried

- 2.3 million random lines in 49,000 batches, with and without `--keep-going`, against a cell-by-cell
  model of my own. It covered every edit and query, and all answers, messages, line numbers and exit
  codes agreed.
- About sixty odd lines: options and `help` in a batch, tabs, CR, NUL, a byte-order mark in the middle,
  numbers out of range, and names with dashes, quotes, joiners or 5,000 bytes. Also odd folder names,
  and `--keep-going` in other places and with other commands.
- 100,000 skipped lines into a slow, a non-blocking and a closed standard error, and a plan's `tiles`
  piped into its own batch.
- 300 batches stopped by SIGKILL, SIGTERM or SIGINT at random times. Each left the old plan or the new
  one, and the next change cleared up after it.
- Eight batches at once, some through a symbolic link; `pages` cut short at five sizes; a file size
  limit that stopped the journal, and one that stopped the pages; and an old journal put back.
- `offer` on 10,000 corridors that aren't in line took 11 s, as README.md says.
