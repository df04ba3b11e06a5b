// What's drawn for the person who's looking, and isn't part of the bakery.
import shading { Rgb, Vec2, srgb, vec2 }
import ../bakery { Bakery }

import ../rules/recipes { trays_per_batch }
import ../floor/connections
import ../floor/floor { Floor }
import ../floor/station { Station }
import ./machines { Machine }
import ./paths
import ./places
import ./trays
import ./threads { Halo, Stitch, halo_round, marker }

pub type Subject = batch(Int) | station(Int) | belt(Int)

// Stitches lie on the belts, under the trays. The rest goes over everything.
pub data Overlay {
  stitches: List<Stitch> = [],
  sketches: List<Stitch> = [],
  ghosts: List<Machine> = [],
  halos: List<Halo> = [],
  shows_traffic: Bool = false,
}

const allowed = srgb(0x2fe08a)
const refused = srgb(0xff2f45)

pub const cell_ring_radius: F32 = 0.55

fn cell_halo(cell: Int, color: Rgb) -> Halo {
  radius = cell_ring_radius
  Halo { center: places.middle_of(cell), half_size: vec2(radius, radius), rounding: radius, color }
}

pub fn Overlay.propose_belt(edit self, cells: [Int], is_removal: Bool = false) {
  color = if is_removal { refused } else { allowed }
  threads.stitch(edit @sketches, cells, color, _ => 1)
  if cells.last() is some(end) { @halos.push(cell_halo(end, color)) }
}

pub fn Overlay.propose_station(edit self, station: Station, floor: Floor) {
  fits = floor.has_room_for(station)
  @halos.push(halo_round(station, if fits { allowed } else { refused }))
  if not fits { return }
  @ghosts.push(Machine { ..machines.machine_of(station, 0), opacity: 0.88 })
  for belt in connections.feeders(floor, station) {
    threads.stitch(edit @sketches, belt, allowed, _ => 1)
  }
}

pub fn Overlay.mark_cursor(edit self, cell: Int) { @halos.push(cell_halo(cell, marker)) }

pub fn Overlay.mark_loose_doors(edit self, bakery: Bakery) {
  for door in bakery.survey.loose_doors { @halos.push(cell_halo(door.cell, allowed)) }
}

// `seconds` is how long ago it was chosen.
pub fn Overlay.point_out(edit self, subject: Subject, bakery: Bakery, time: F64, seconds: F32) {
  match subject {
    :station(id) => @ring_station(id, bakery)
    :belt(cell) => @halos.push(cell_halo(cell, marker))
    :batch(id) => {
      batch = bakery.schedule.batches.get(id) else return
      @stitches.append(threads.thread_of(batch, seconds))
      for step in batch.steps {
        if step.cleared() > bakery.now() { @ring_station(step.station, bakery) }
      }

      for tray in 0..trays_per_batch {
        pose = paths.pose_of(batch, tray, bakery.floor, time) else continue
        @halos.push(Halo {
          center: pose.at,
          half_size: vec2(0.52, 0.52),
          rounding: 0.2,
          color: if batch.is_rush { trays.rush_pink } else { marker },
        })
      }
    }
  }
}

fn Overlay.ring_station(edit self, id: Int, bakery: Bakery) {
  if bakery.floor.stations.get(id) is some(station) { @halos.push(halo_round(station, marker)) }
}

// The batch whose tray is at a point, or else the station or the belt that's there.
pub fn subject_at(point: Vec2, bakery: Bakery, time: F64) -> Subject? {
  var nearest: Subject? = none, distance: F32 = 0.7
  for id, batch in bakery.schedule.batches {
    for tray in 0..trays_per_batch {
      pose = paths.pose_of(batch, tray, bakery.floor, time) else continue
      if (pose.at - point).length() < distance {
        (nearest, distance) = (Subject.batch(id), (pose.at - point).length())
      }
    }
  }

  if nearest is not none { return nearest }
  cell = try places.cell_under(point)
  if bakery.floor.tiles[cell].is_belt() { return :belt(cell) }
  :station(try bakery.floor.tiles[cell].station)
}
