// What follows when something is taped off: unmixed batches are planned again without it, and it
// leaves the floor once the rest have passed.
part of bakery

// When to write the diary afresh. That forgets the batches that have finished, which can change an
// oven's next heat, and so the night's bookings. Remove does it every time, even on bare floor. An
// undo does it only if it must, so that building and undoing at once leaves the night as it was.
type DiaryRewrite = always | if_a_batch_moved

// Brings the bookings, the floor and its survey into line with tape that's been put on or lifted.
fn Bakery.follow_tape(edit self, rewrite: DiaryRewrite) {
  booked_before = @schedule.batches.size
  @avoid_what_is_closed()
  if rewrite == :always or @schedule.batches.size < booked_before { @rewrite_diary() }
  @clear_what_is_closed()
  @survey_floor()
}

// The schedule only releases the bookings that aren't firm, and those are planned again.
fn Bakery.avoid_what_is_closed(edit self) {
  claim avoids(old @floor, old @schedule, @schedule)

  affected = @schedule.batches.filter((_, batch) => needs_closed(@floor, batch))
  for id, _ in affected {
    invariant every it, batch in old @schedule.batches {
      spec is_released = affected.has(it) and not _rest.has(it) and not old @schedule.is_firm(batch)
      @schedule.batches.get(it) == (if is_released { none } else { some(batch) })
    }

    @schedule.release(id)
  }
}

spec fn avoids(floor: Floor, before: Schedule, after: Schedule) -> Bool {
  every id, batch in before.batches {
    if needs_closed(floor, batch) returns is_affected {
      after.batches.get(id)
        == (if is_affected and not before.is_firm(batch) { none } else { some(batch) })
    }
  }
}

fn needs_closed(floor: Floor, batch: Batch) -> Bool {
  batch.steps.any(
    step => floor.stations.get(step.station)?.is_closed == true or floor.is_blocked(step.route)
  )
}

fn Bakery.clear_what_is_closed(edit self) {
  for id in @floor.stations.keys() {
    if @floor.station(id).is_closed and @diary.next_stay(id, @now()) is none {
      @floor.remove_station(id)
    }
  }

  // A door stays for as long as its station, which may yet be opened again.
  for cell in 0..@floor.tiles.size {
    if @floor.tiles[cell].is_closed
        and @floor.tiles[cell].station is none
        and not @diary.is_belt_booked(cell, @now())
        and not @floor.is_door(cell) {
      @floor.clear(cell)
    }
  }

  for link in @spent_links() { @floor.unlink(link) }
  @traffic.forget_what_has_gone(@floor)
}

// The closed links that no tray has still to ride. The diary can't tell, since it only knows cells.
fn Bakery.spent_links(self) -> List<Link> {
  closed = @floor.closed_links()
  if closed.is_empty() { return [] }
  var booked = Set<Link>()
  for _, batch in @schedule.batches {
    for step in batch.steps {
      for i in max(@now() - trays_per_batch - step.departure(), 0)..step.route.size - 1 {
        (from, to) = (step.route[i], step.route[i + 1])
        if @floor.is_link_closed(from, to) { booked.add(Link { from, to }) }
      }
    }
  }

  closed.filter(link => not booked.has(link))
}
