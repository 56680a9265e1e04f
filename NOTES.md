# Notes

## Open questions
None.

## Rules that must always hold
1. Every spot on a floor is in exactly one rectangle: a vacant strip, or an *occupant*, which is a
   suite, a corridor or a core.
2. An occupant that would overlap another is refused, the one in its way is named, and nothing
   changes. If several are in its way, the one named holds the lowest, and then leftmost, spot of the
   overlap. That needn't be the one that starts lowest: with `low 10 0 3 12` and `high 2 6 3 6`, a
   suite at `0 8 20 2` names `high`.
3. Vacant strips are as wide as possible and then as tall as possible, so the same occupants give
   the same strips.
4. Each of a rectangle's four links leads to the rectangle that adjoins that corner.
5. After a kill, a power cut or a disk failure, a change is all there or not there at all, and one
   that was reported as done is there. The plan opens without help.
6. A place from `fit` or `offer` is really vacant, and "no place" means that there is none. One from
   `offer` also has at least the area asked for, and has its door. `offer` leaves a floor out only
   if it has no place.
7. A damaged page or journal is reported, and never taken for part of the plan. The one limit is that
   a single page that a disk takes back to an older version needn't be noticed.
8. A stray journal is reported, and is never read as part of the plan or written into it. README.md
   lists the cases in which the files can't tell.
9. A batch that's cut in the middle of a line changes nothing, even with `--keep-going`.
10. Each floor's leased, common and vacant areas add up to its own, and every area is exact.
11. Plans and journals from earlier builds still open, and their suites stay suites. An earlier build
    never misreads a plan that this one has changed.
12. Without `--keep-going`, a batch is all or nothing.
13. With it, each skipped line is reported once, with its number, and no line that took effect is
    reported. A skipped line changes no floor and prints no answer.
14. A command never changes, or answers from, the files of any plan but the one that it opened,
    wherever PLAN leads later.
15. Exit code 5 means that every skipped line was listed.

## Other rules
- Vacancies that meet only at a corner aren't contiguous, and neighbors have to share some wall.
- `fit` doesn't turn a rectangle to make it fit. Ask again with the sides swapped.
- `fit` takes no account of doors. To it, corridors and cores are only obstacles.
- Any corridor gives a door, even one that leads nowhere. A wall of any length is enough to keep a
  suite from being landlocked, or a vacancy from being stranded.
- An occupant's name has to be unique only on its floor. Names are compared byte for byte, and can't
  hold spaces or control characters. One that begins with a dash has to follow `--`.
- A new occupant is refused first for a name that's in use, then for leaving the floor, and then for
  an overlap. So repeating an `add` that was killed after it took effect is refused, and does no harm.
- The refusal of a name that's in use gives the kind of the occupant that has it. A name that nothing
  has is refused with "the floor has no suite NAME", whatever kind was meant.
- A command opens its plan before it waits for its turn, and a batch does so once it has read all of
  its input. If PLAN moves after that, the command finishes in the plan that it opened.
- `create` refuses a folder that already has a plan or a journal.
- A batch skips blank lines and lines that begin with `#`, has no quoting, and can't hold `create`
  or `batch`. It has to be UTF-8. Its queries see its earlier edits. If any line is refused, even a
  `fit` or an `offer` with no place, a batch without `--keep-going` prints nothing and saves nothing,
  and the message gives the line's number.
- To `--keep-going`, a line that isn't UTF-8 is a wrong line, even if it begins with `#`, since a
  plain batch stops there too.
- Skipped lines are listed once the edits are saved and the plan is unlocked, and ahead of the
  answers. So a run that's killed may have saved its edits and not listed them all. One that exits
  with 3 first lists those that it had skipped by then.
- The list stops at the first message that can't be written, and nothing says so but the exit code.
- If none of its edits goes through, `batch --keep-going` saves nothing, and so isn't a change.
- One byte-order mark at the very start of a batch is ignored, so a batch of only a mark is empty.
- A batch's last line needs its newline even if it's a query, a comment or only spaces. A missing
  one is reported ahead of any other problem, with that line's number.
- If the disk fails after the journal is saved, the change counts as done: the command warns, and
  exits with 0. Queries see it, and later changes fail until its pages can be written.
- Queries run side by side. A change waits, with no time limit, until it has the plan to itself, and
  later queries don't wait behind it.
- A journal in format 1 is still finished, even one with no overall checksum. Builds that wrote
  format 1 take today's journals for damaged.
- Any change moves a plan to format 3, even if it has no corridor or core. A query never does.
- A copy that has been given the same change separately is another version, so the original's
  journal is a stray beside it. So is a journal beside another plan that was made in the same way.
- If the disk can't read a page that would show whether a journal belongs, the command exits with 3
  and changes nothing.
- Freed records are used again, but the file never shrinks. A plan holds up to 2^32 - 1 records, and
  a suite takes about five.
