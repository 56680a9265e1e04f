# Notes

## Open questions
None.

## Rules that must always hold
src/snapshot.stet cites rules 1, 3 and 4 by their numbers.

1. Every spot on a floor is in exactly one rectangle: a vacant strip, or an *occupant*, which is a
   suite, a corridor or a core.
2. An occupant that would overlap another is refused, the one in its way is named, and nothing
   changes. If several are in its way, the one named holds the lowest, and then leftmost, spot of the
   overlap. That needn't be the one that starts lowest: with `low 10 0 3 12` and `high 2 6 3 6`, a
   suite at `0 8 20 2` names `high`.
3. Vacant strips are as wide as possible and then as tall as possible, so the same occupants give
   the same strips.
4. Each of a rectangle's four links leads to the rectangle that adjoins that corner.
5. After a kill, a power cut or a disk failure, a change is all there or not there at all, and one
   that was reported as done is there. The plan opens without help.
6. A place from `fit` or `offer` is really vacant, and "no place" means that there is none. One from
   `offer` also has at least the area asked for, and has its door. `offer` leaves a floor out only
   if it has no place.
7. A damaged page, or a journal that's damaged or a stray, is reported, and is never read as part of
   the plan or written into it. README.md gives the cases in which the files can't tell.
8. A batch is all or nothing, unless it's run with `--keep-going`. Then a skipped line changes no
   floor, prints no answer and is reported once, with its number. No line that took effect is
   reported, and exit code 5 means that the whole list was written. Either way, a batch that's cut
   in the middle of a line changes nothing.
9. Each floor's leased, common and vacant areas add up to its own, and every area is exact.
10. Plans and journals from earlier builds still open, with the same suites, even a format 1 journal
    that has no overall checksum. An earlier build never misreads what this one has written: every
    change, and no query, moves a plan to format 3, and builds that wrote format 1 take today's
    journals for damaged.
11. A command never changes, or answers from, the files of any plan but the one that it opened,
    wherever PLAN leads later.

## Other rules
### Floors and names
- Vacancies that meet only at a corner aren't contiguous, and neighbors have to share some wall.
- `fit` doesn't turn a rectangle to make it fit, and doesn't look for a door.
- Any corridor gives a door, even one that leads nowhere. A wall of any length is enough to keep a
  suite from being landlocked, or a vacancy from being stranded.
- Names are compared byte for byte, and can't hold control characters. One that begins with a dash
  has to follow `--`, unless it's a lone dash or begins like a negative number, as `-1`, `-1a` and
  `-.5` do.
- A new occupant is refused first for a name that's in use, then for leaving the floor, and then for
  an overlap. So repeating an `add` that was killed after it took effect is refused, and does no harm.
- The refusal of a name that's in use gives the kind of the occupant that has it. A name that nothing
  has is refused with "the floor has no suite NAME", whatever kind was meant.

### Batches
- A batch skips blank lines and lines that begin with `#`, has no quoting, and can't hold `create`
  or `batch`. A line that isn't UTF-8 is wrong, even if it begins with `#`.
- One byte-order mark at the very start of a batch is ignored, so a batch of only a mark is empty.
- A batch's last line needs its newline even if it's a query, a comment or only spaces. A missing
  one is reported ahead of any other problem, with that line's number.
- Skipped lines are listed once the edits are saved and the plan is unlocked, and ahead of the
  answers. So a run that's killed may have saved its edits and not listed them all. One that exits
  with 3 first lists those that it had skipped by then. The list stops at the first message that
  can't be written.
- If none of its edits goes through, `batch --keep-going` saves nothing, and so isn't a change.

### Files
- `create` refuses a folder that already has a plan or a journal.
- A command opens its plan before it waits for its turn, and a batch does so once it has read all of
  its input. Queries run side by side. A change waits, with no time limit, until it has the plan to
  itself.
- If the disk fails after the journal is saved, the change counts as done: the command warns, and
  exits with 0. Queries see it, and later changes fail until its pages can be written.
- A journal is a stray even beside a copy that was given the same change separately, or another plan
  that was made in the same way. If the disk can't read a page that would show whether it belongs,
  the command exits with 3 and changes nothing.
- Freed records are used again, but the file never shrinks. A plan holds up to 2^32 - 1 records, and
  a suite takes about five.
