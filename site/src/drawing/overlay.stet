// What's drawn for the person who's looking, and isn't part of the bakery.
import shading { Vec2, vec2 }
import ../bakery { Bakery }

import ../rules/recipes { trays_per_batch }
import ./paths
import ./places
import ./threads { Halo, Stitch, halo_round, marker }

pub type Subject = batch(Int) | station(Int)

// Stitches lie on the belts, under the trays, and halos go over everything.
pub data Overlay { stitches: List<Stitch> = [], halos: List<Halo> = [] }

// `seconds` is how long ago it was chosen.
pub fn Overlay.point_out(edit self, subject: Subject, bakery: Bakery, time: F64, seconds: F32) {
  match subject {
    :station(id) => @ring_station(id, bakery)
    :batch(id) => {
      batch = bakery.schedule.batches.get(id) else return
      @stitches.append(threads.thread_of(batch, seconds))
      for step in batch.steps {
        if step.cleared() > bakery.now() { @ring_station(step.station, bakery) }
      }

      for tray in 0..trays_per_batch {
        pose = paths.pose_of(batch, tray, bakery.floor, time) else continue
        @halos.push(Halo {
          center: pose.at,
          half_size: vec2(0.52, 0.52),
          rounding: 0.2,
          color: marker,
        })
      }
    }
  }
}

fn Overlay.ring_station(edit self, id: Int, bakery: Bakery) {
  if bakery.floor.stations.get(id) is some(station) { @halos.push(halo_round(station, marker)) }
}

// The batch whose tray is at a point, or else the station that's there.
pub fn subject_at(point: Vec2, bakery: Bakery, time: F64) -> Subject? {
  var nearest: Subject? = none, distance: F32 = 0.7
  for id, batch in bakery.schedule.batches {
    for tray in 0..trays_per_batch {
      pose = paths.pose_of(batch, tray, bakery.floor, time) else continue
      if (pose.at - point).length() < distance {
        (nearest, distance) = (Subject.batch(id), (pose.at - point).length())
      }
    }
  }

  if nearest is not none { return nearest }
  :station(try bakery.floor.tiles[try places.cell_under(point)].station)
}
