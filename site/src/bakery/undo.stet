// Taking back the last belt or station that was built.
part of bakery

pub fn Bakery.can_undo(self) -> Bool { @earlier_floor is not none }

// Takes back the last belt or station. As with a removal, whatever a firm booking is counting on is
// only taped off, and goes once that has passed.
pub fn Bakery.undo(edit self) {
  claim not @can_undo() and if not old @can_undo() { identical(self, old self) }

  // A batch goes back to waiting if it isn't firm and needs what's closed, and no other is moved.
  claim if old @earlier_floor is some(earlier) and closed_back_to(earlier, old @floor) returns it {
    avoids(it, old @schedule, @schedule)
  }

  earlier = @earlier_floor.take() else return
  @floor.close_what_is_new(earlier)
  @follow_tape(rewrite: :if_a_batch_moved)
}

// Only the claim above uses this, which can't change a floor itself.
fn closed_back_to(earlier: Floor, floor: Floor) -> Floor {
  var closed = floor
  closed.close_what_is_new(earlier)
  closed
}
