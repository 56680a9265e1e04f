# Notes

## Open questions
- **Do vacancies that meet only at a corner count as contiguous?** Taken as no, since nobody can
  walk through a corner. Neighbors have to share some wall too.
- **May a suite be turned to make it fit?** Taken as no. Ask again with the sides swapped.
- **Which of several obstacles or places is named?** Taken as the lowest, and then the leftmost, so
  that the answer depends only on the suites, and not on the order in which they were drawn.

## Rules that must always hold
1. Every spot on a floor is in exactly one rectangle, a suite or a vacant strip.
2. A suite that would overlap another is refused, the one in its way is named, and nothing changes.
3. Vacant strips are as wide as possible and then as tall as possible, so the same suites give the
   same strips.
4. Each of a rectangle's four links leads to the rectangle that adjoins that corner.
5. After a kill, a power cut or a disk failure, a change is all there or not there at all, and one
   that was reported as done is there.
6. A place that's offered is really vacant, and "no place" means that there is none.
7. A damaged page is reported, and never taken for part of the plan.
