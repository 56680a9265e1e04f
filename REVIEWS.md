# Reviews

## 2027-01-09, at 272ca8a (a second look)

I found two more bugs. The first damages a plan, and can lose a change that was reported as done. The
code is the same as in the review below, so its bugs and questions still stand.

### Bugs

**1. If a link to a plan is pointed at another plan during a change, either plan can be damaged.** No
plan's folder is moved or copied here. The batch takes about 2 s, and the link changes while it runs.

    for p in old new; do floorspace $p create; floorspace $p add-floor f 3160 3160; done
    ln -s old current
    awk 'BEGIN { for (i = 0; i < 99856; i++) { k = i * 7919 % 99856
      print "add f s" k, k % 316 * 10, int(k / 316) * 10, 8, 8 } }' > edits

(a) With a kill while the pages are being written:

    floorspace current batch < edits & batch=$!
    sleep 0.5; ln -sfn new current
    while [ $(stat -c %s old/pages) = 4096 ]; do :; done; kill -9 $batch

- Right: `old` has all of the batch or none, and `new` is untouched. SPEC.md says "The rectangles cover
  each floor exactly once after any kill", and rule 5 of NOTES.md that "The plan opens without help".
  That's what happens without the `ln -sfn`.
- Seen, five times in five: `floorspace old check` says "the plan is damaged: page 1430 is missing", or
  another page. `new` has gained a journal, and exits with 3, saying that it's a stray. Moving that
  journal into `old` mends both plans, but neither message says so.

(b) With no kill, from the same start, where `new` has a change that's still in its journal. The file
size limit, in bash, stands for a disk that fails after the journal is saved.

    head -3000 edits | floorspace new batch
    (trap '' XFSZ; ulimit -f 200; floorspace new add f acme 8 8 1 1)  # "the change is saved", exit 0
    floorspace new at f 8 8                                           # suite acme 8 8 1 1
    floorspace current batch < edits &
    sleep 0.5; ln -sfn new current; wait

- Right: `new` still has `acme`. Rule 5 says that a change "that was reported as done is there".
- Seen: the batch exits with 0 and no warning, and its suites are in `old`. **`new/journal` is gone,
  and `new` is damaged for good.** Both `at f 8 8` and `check` say "record 12629 isn't the tile record
  that a link expects". Before the batch, `check` said ok.

**2. Good lines take minutes on an east-west floor too, with no aisle.** One batch draws a second row
back to back with the first. Another makes each suite of a lone row one unit shallower.

    row() { awk -v verb=$1 -v name=$2 -v y=$3 -v depth=$4 'BEGIN {
      for (i = 0; i < 50000; i++) print verb, "f", name i, i * 10, y, 10, depth }'; }
    for p in a b; do
      floorspace $p create; floorspace $p add-floor f 500000 40; row add s 0 20 | floorspace $p batch
    done
    row add n 20 20 | floorspace a batch
    row redraw s 0 19 | floorspace b batch

- Right: about a second each. SPEC.md says that edits stay local, and README.md gives 7 microseconds
  for an `add` in order and 18 for a `redraw`. With an aisle between the rows (`row add n 25 15`), the
  second row took 0.2 s.
- Seen: **94 s** for the second row, from either end, and **131 s** for the redraws. The plans were
  right. The time grows as the square: with 10,000 in a row, they took 3.6 s and 5.2 s.
- Like the two bugs below, this needs thousands of suites in one line, and README.md says only that
  "cutting a long strip costs more". It's listed apart since it needs no north-south aisle and no
  skipped line, so a fix for those may miss it.

### For the owner to decide

README.md and NOTES.md name none of these.
- **A copy made of hard links isn't a backup.** After `cp -al plan copy`, a suite that was removed from
  `plan` was gone from `copy` too, with no warning.
- **A `pages` that's a link out of its folder is refused,** with exit code 3. The message is the
  library's, and tells the user to edit package.stet.
- **Some other work is slower than README.md suggests.**
  - 50,000 `at` lines, in order along one row of suites, took 32 s. A skipped `vacancy` costs the same.
  - On a square floor of 316 by 316 suites, 316 north-south corridors took 14 s to add. Ahead of the
    suites, they took 0.05 s.
  - `offer` can grow as the square even with a small AREA. With 10,000 corridors on the west wall and
    10,000 suites on the north, `offer 100 5 3` took 0.02 s. With the same corridors on the east wall
    too, it took 0.9 s, and 0.23 s at half the size.

### What else I tried, and found nothing wrong

- 1,088 runs of a `--keep-going` batch, with a kill, EIO, ENOSPC or EINTR injected at one file system
  call after another, on plans in formats 1, 2 and 3. Each left the old plan or the new one, and the new
  one whenever it exited with 5.
- Three earlier builds (43848c3, 5b4c094 and 52bcfd4), on the plans that those kills left. They read
  each one rightly or exited with 3, and their edits damaged none.
- 450,000 random edits against a model of my own, on floors of 2,147,483,647 a side with about 200
  occupants. The names included 40 pairs with the same hash, and lengths around a record's size.
- A million suites in shuffled order. They loaded in 99 s, and `check`, `summary`, `tiles`, `vacancies`,
  `fit` and `offer` each took under 7 s. Also 100,000 adds and removes by column and shuffled, and
  100,000 floors.
- A link that's pointed elsewhere while a change still waits for its lock, a plan inside a plan, and a
  `journal` that's empty, a folder or a link out of the plan.
- Closed standard streams, a batch in UTF-16 or with only CRs, a name of 10 MB, and numbers such as
  `1e1`, `0x10` and `1,0`.

## 2027-01-09, at c3d2e9f (after `batch --keep-going`)

I found two bugs, both of speed. I found no wrong answer, lost data or panic.

### Bugs

**1. A skipped overlap can cost 100 times as much as a line that goes through.** This draws a row of
suites, and then a facing row that's one unit too deep, so each suite runs into the one opposite:

    rows() { awk -v n=50000 -v depth=$1 'BEGIN {
      print "add-floor f", n * 10, 40
      for (i = 0; i < n; i++) print "add f n" i, i * 10, 20, 10, 20
      for (i = 0; i < n; i++) print "add f s" i, i * 10, 0, 10, depth }'; }
    floorspace good create; rows 15 | floorspace good batch --keep-going
    floorspace bad create; rows 21 | floorspace bad batch --keep-going 2> skipped

- Right: both take about the same time. TICKET.md says "A skipped line should cost about as little as
  one that goes through, also in a batch of 100,000 lines". README.md gives 3 microseconds for a
  skipped overlap in a batch that goes across a floor in order, as this one does.
- Seen: the good batch took 0.4 s and the bad one **42 s**, which is 830 microseconds for each skipped
  line. The time grows as the square: 0.4 s with `n=5000`, and 9 s with `n=25000`. With only every
  other suite of the second row too deep, it took 20 s.

**2. Good lines take minutes to load beside a long north-south aisle.** This is the good batch above,
with X and Y swapped:

    floorspace tall create
    awk -v n=50000 'BEGIN {
      print "add-floor f", 40, n * 10
      for (i = 0; i < n; i++) print "add f e" i, 20, i * 10, 20, 10
      for (i = 0; i < n; i++) print "add f w" i, 0, i * 10, 15, 10 }' > edits
    floorspace tall batch < edits

- Right: seconds at most. SPEC.md says that edits stay local, each of these suites has at most three
  others next to or facing it, and the same floor lying east-west loads in 0.4 s.
- Seen: **507 s** with `--keep-going`, and nothing skipped. A plain batch took 0.9 s with `n=2500`, 4 s
  with `n=5000` and 19 s with `n=10000`. Taking the two sides by turns, from the bottom up, took 199 s
  with `n=50000`. The plan is locked all that time.
- README.md does say that "cutting a long strip costs more", but gives 7 microseconds for an `add` in
  order, and has nothing on this under Limits.

Both need thousands of suites in one line. A square floor of 316 by 316 suites with gaps between them
loaded in 0.5 s, and skipped 100,000 overlaps in 0.3 s.

### For the owner to decide

I tried each of these. README.md or NOTES.md already names the first seven.
- **A skipped `fit` or `offer` makes its whole search,** though the ticket asks for cheap skips and
  gives `fit` as its example. On 100,000 suites, a `fit` that's wider than the floor took 36 ms, and
  one that found an early place took 0.1 ms. A skipped `offer` took 91 ms.
- **A run that's stopped while it lists skipped lines has already saved.** With a slow reader and a
  SIGTERM, the edits were in, and about 1,000 lines had been listed. Running the batch again doesn't
  give the list back, since its good `add` lines are now refused too.
- **A batch that's cut just after a newline is saved.** Cut between a `remove` and the `add` that
  replaces it, the suite was gone, with exit code 0.
- **Overlapping queries hold off a change.** Six loops of `check` kept an `add` waiting for all of
  their 15 s. The notice that it prints is the library's, and talks of WASI and `.saving~` files.
- **A journal can be more widely readable than its plan.** Beside a `pages` of mode 600, it had 644.
- **A page that goes back to an older version loses a suite silently.** On a plan of one page, a new
  suite was then accepted in its place, and `check` said ok.
- **A journal in format 1 is read beside the wrong format 1 `pages`.** With test/unfinished-1.journal
  beside test/format-1.pages, `floors` answered as if all were well, and `check` reported damage.
- **The list of skipped lines can be lost with no sign.** With `2> /dev/full`, the exit code is 5 and
  not 4. Should that list count as output?
- **`remove-floor` says "still has suites" of a floor that has only a corridor,** while `check` counts
  no suites there.

### What else I tried

- 2.3 million random lines in 49,000 batches, with and without `--keep-going`, against a cell-by-cell
  model of my own. It covered every edit and query, and all answers, messages, line numbers and exit
  codes agreed.
- About sixty odd lines: options and `help` in a batch, tabs, CR, NUL, a byte-order mark in the middle,
  numbers out of range, and names with dashes, quotes, joiners or 5,000 bytes. Also odd folder names,
  and `--keep-going` in other places and with other commands.
- 100,000 skipped lines into a slow, a non-blocking and a closed standard error, and a plan's `tiles`
  piped into its own batch.
- 300 batches stopped by SIGKILL, SIGTERM or SIGINT at random times. Each left the old plan or the new
  one, and the next change cleared up after it.
- Eight batches at once, some through a symbolic link; `pages` cut short at five sizes; a file size
  limit that stopped the journal, and one that stopped the pages; and an old journal put back.
- `offer` on 10,000 corridors that aren't in line took 11 s, as README.md says.
