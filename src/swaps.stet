// Turns an edit into a swap of tiles that keeps the floor's rules.
//
// An edit works out new strips for the tiles that it *affects*. A strip just above or below those
// may then stack with a new one, and is *absorbed*. Together they're the tiles that are *leaving*.
part proofs/swaps

import ./layout { cover, covers, has_cell, is_beside, is_disjoint, is_stacked, is_wide, overlap }
import ./rect { Rect }
import ./records { Id, Store }
import ./snapshot { Snapshot, is_part_of, is_reading, is_sound, keeps_the_rules, outlines }
import ./stitching { Handover, Shape }
import ./strips
import ./tiles { Side, Tile, distinct }
import ./walker { Walker }

// Replaces the affected tiles with these strips, and perhaps an occupant. Returns one of the new
// tiles, which is the occupant if there is one.
pub fn retile(
  edit store: Store,
  edit walker: Walker,
  affected: [Tile],
  vacant: [Rect],
  newcomer: Shape? = none,
) -> Id {
  (leaving, shapes) = plan_swap(edit store, edit walker, affected, vacant, newcomer)
  stitching.replace_tiles(edit store, edit walker, leaving, shapes)
}

// Returns all the tiles that have to go, and the shapes that take their place.
fn plan_swap(
  edit store: Store,
  edit walker: Walker,
  affected: [Tile],
  vacant: [Rect],
  newcomer: Shape?,
) -> (List<Tile>, List<Shape>) {
  claim every floor: Snapshot {
    if succeeds and is_reading(floor) and is_fair_start(floor, affected, vacant, newcomer) {
      keeps_the_rules(floor, result.0, result.1)
    }
  }

  claim if succeeds {
    (every tile in result.0 { tile.occupant is none or affected.has(tile) })
      and affected.is_prefix_of(result.0)
      and (every shape in result.1 { shape.occupant is none or shape == newcomer })
      and if newcomer is some(shape) { result.1.has(shape) }
  }

  absorbed = strips_to_absorb(edit store, edit walker, affected, vacant)
  merged = strips.merge_stacked(vacant + absorbed.map(tile => tile.rect))

  var shapes = merged.map(rect => Shape { rect })
  if newcomer is some(shape) { shapes.push(shape) }
  prove every x: Int, y: Int {
    cover(shapes.map(shape => shape.rect), x, y)
      == cover(merged, x, y) + newcomer_cover(newcomer, x, y)
  }

  prove every floor: Snapshot {
    if is_reading(floor) and is_fair_start(floor, affected, vacant, newcomer) {
      keeps_the_rules(floor, affected + absorbed, shapes)
    }
  } by {
    absorbed_strips_fit_in(floor, affected, vacant, absorbed)
    has_no_strip_beside(floor, affected + absorbed, merged)
  }

  (affected + absorbed, shapes)
}

// Lists the strips around `affected` whose whole top or bottom is that of one of the new strips.
fn strips_to_absorb(
  edit store: Store,
  edit walker: Walker,
  affected: [Tile],
  vacant: [Rect],
) -> List<Tile> {
  claim if succeeds {
    every tile in result { tile.occupant is none }
  }

  claim every floor: Snapshot {
    if succeeds and is_reading(floor) and is_part_of(floor, affected) {
      are_absorbed(floor, affected, vacant, result)
    }
  }

  members = Set.of(affected.map(tile => tile.id))
  var found = List<Tile>()
  passed = stitching.handovers(affected.map(tile => tile.rect), vacant)
  for at, Handover { from, to, cells } in passed {
    invariant every strip in found { strip.occupant is none and not members.has(strip.id) }
    invariant every floor: Snapshot {
      if is_reading(floor) and is_part_of(floor, affected) {
        (every strip in found { floor.tiles.has(strip) }) and every done in passed[..at] {
          every other in floor.tiles {
            if other.occupant is none
                and not members.has(other.id)
                and is_stacked_beyond(affected[done.from], vacant[done.to], other) {
              found.has(other)
            }
          }
        }
      }
    }

    (tile, rect) = (affected[from], vacant[to])
    for side in [Side.below, :above] {
      if side.is_flush(tile.rect, rect)
          and walker.neighbor_of_part(edit store, tile, side, cells) is some(other)
          and other.is_vacant()
          and (other.rect.stacks_under(rect) or rect.stacks_under(other.rect))
          and not members.has(other.id) {
        found.push(other)
      }
    }
  }

  prove every i in 0..affected.size {
    every j in 0..vacant.size {
      if overlap(affected[i].rect, vacant[j]) {
        any pair in passed { pair.from == i and pair.to == j }
      }
    }
  }

  prove every floor: Snapshot {
    if is_reading(floor) and is_part_of(floor, affected) {
      every other in floor.tiles { affected.has(other) == members.has(other.id) }
    }
  }

  distinct(found)
}
