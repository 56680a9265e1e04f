import ./helpers { box }

fn in_order(rects: [Rect]) -> List<Rect> { rects.sorted_by(each_rect => each_rect.order()) }

test "an occupant in the middle of a strip leaves wide pieces below and above it" {
  expect in_order(carve([box(0, 0, 9, 9)], box(3, 3, 6, 6)))
    == [box(0, 0, 9, 3), box(0, 3, 3, 6), box(6, 3, 9, 6), box(0, 6, 9, 9)]
}

test "an occupant that fills its strip leaves nothing" {
  expect carve([box(1, 1, 4, 4)], box(1, 1, 4, 4)).is_empty()
}

test "the pieces beside an occupant merge where they stack" {
  expect in_order(carve([box(0, 0, 9, 2), box(0, 2, 7, 5)], box(3, 0, 6, 5)))
    == [box(0, 0, 3, 5), box(6, 0, 9, 2), box(6, 2, 7, 5)]
}

test "freed space becomes as wide as possible, even if that cuts up a tall strip" {
  expect in_order(heal([box(3, 2, 6, 4), box(0, 0, 3, 9), box(6, 3, 8, 4)]))
    == [box(0, 0, 3, 2), box(0, 2, 6, 3), box(0, 3, 8, 4), box(0, 4, 3, 9)]
}
