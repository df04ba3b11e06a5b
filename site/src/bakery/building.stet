// Adding belts and stations to the floor, and taping them off.
part of bakery

// It's false if part of the belt was left out, because another runs the other way.
pub fn Bakery.lay_belt(edit self, cells: [Int]) -> ignorable Bool {
  before = copy @floor
  is_whole = @floor.lay_belt(cells)
  if @floor != before { @earlier_floor = before }
  @survey_floor()
  is_whole
}

// Adds a station and joins it to the belts nearby. It's none if there's no room.
pub fn Bakery.build(edit self, station: Station) -> Int? {
  (before, belts) = (copy @floor, connections.feeders(@floor, station))
  id = try @floor.add(station)
  for belt in belts { @floor.lay_belt(belt) }
  @earlier_floor = before
  @survey_floor()
  id
}

pub fn Bakery.close_belts(edit self, cells: [Int]) {
  before = copy @floor
  for cell in cells { @floor.close_belt(cell) }
  if @floor != before { @earlier_floor = none }
  @follow_tape(rewrite: :always)
}

// Tapes a station off, or opens it again.
pub fn Bakery.set_closed(edit self, station: Int, is_closed: Bool) {
  before = copy @floor
  @floor.set_closed(station, is_closed)
  if @floor != before { @earlier_floor = none }
  @follow_tape(rewrite: :always)
}

// A tick only takes away what's closed, so a survey holds until the floor is next changed.
fn Bakery.survey_floor(edit self) { @survey = survey_of(@floor) }
