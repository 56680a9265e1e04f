# Notes

## Open questions
- **Do vacancies that meet only at a corner count as contiguous?** Taken as no, since nobody can
  walk through a corner. Neighbors have to share some wall too.
- **May a suite be turned to make it fit?** Taken as no. Ask again with the sides swapped.
- **Which of several obstacles or places is named?** Taken as the lowest, and then the leftmost, so
  that the answer depends only on the suites, and not on the order in which they were drawn.

## Rules that must always hold
1. Every spot on a floor is in exactly one rectangle, a suite or a vacant strip.
2. A suite that would overlap another is refused, the one in its way is named, and nothing changes.
3. Vacant strips are as wide as possible and then as tall as possible, so the same suites give the
   same strips.
4. Each of a rectangle's four links leads to the rectangle that adjoins that corner.
5. After a kill, a power cut or a disk failure, a change is all there or not there at all, and one
   that was reported as done is there.
6. A place that's offered is really vacant, and "no place" means that there is none.
7. A damaged page is reported, and never taken for part of the plan.

## Other rules
- A suite's name has to be unique only on its floor. Names are compared byte for byte, and can't
  hold spaces or control characters. One that begins with a dash has to follow `--`.
- A new suite is refused first for a name that's in use, then for leaving the floor, and then for an
  overlap. So repeating an `add` that was killed after it took effect is refused, and does no harm.
- `create` refuses a folder that already has a plan or a journal.
- A batch skips blank lines and lines that begin with `#`, has no quoting, and can't hold `create`
  or `batch`. Its queries see its earlier edits. If any line is refused, even a `fit` with no place,
  the batch prints nothing and saves nothing, and the message gives the line's number.
- If the disk fails after the journal is saved, the change counts as done: the command warns, and
  exits with 0. Queries see it, and later changes fail until its pages can be written.
- Queries run side by side. A change waits, with no time limit, until it has the plan to itself.
- A page that's been put back to an older version of itself has a good checksum, so it's noticed
  only if it no longer agrees with the rest. `check` looks at all of it.
- Freed records are used again, but the file never shrinks. A plan holds up to 2^32 - 1 records, and
  a suite takes about five.
