// Whether a crossing's table puts two trucks in the same place, which can't really have happened.
import ./loads { Load }
import ./units { LaneNumber, Length }

// The load's truck takes up this point of its lane: it's from its first axle to its last, on the
// bridge or off it.
spec fn takes_up(load: Load, moment: Moment, distance: Int) -> Bool {
  0 <= load.truck.traveled(moment) - distance <= load.truck_length
}

// Two of the loads' trucks take up the same point of one lane.
pub spec fn share_a_point(loads: [Load], moment: Moment) -> Bool {
  any one in loads {
    any other in loads {
      one.truck.id != other.truck.id and one.truck.lane == other.truck.lane and any distance: Int {
        takes_up(one, moment, distance) and takes_up(other, moment, distance)
      }
    }
  }
}

// The stretch of a lane that a truck takes up, measured from the end where it came on.
data Reach { id: Int, lane: LaneNumber, front: Int, length: Length }

fn reach_of(load: Load, moment: Moment) -> Reach {
  Load { truck, truck_length, .. } = load
  Reach { id: truck.id, lane: truck.lane, front: truck.traveled(moment), length: truck_length }
}

fn Reach.runs_into(self, other: Reach) -> Bool {
  @id != other.id and @lane == other.lane and other.front - other.length <= @front <= other.front
}

// Returns whether two of the loads' trucks touch or overlap in one lane.
pub fn has_overlap(loads: [Load], moment: Moment) -> Bool {
  claim result == share_a_point(loads, moment)

  var reaches = loads.map(load => reach_of(load, moment))
  reaches.dedup()  // A truck's axles come together.
  prove every one in loads {
    every other in loads {
      if reach_of(one, moment).runs_into(reach_of(other, moment)) {
        front = one.truck.traveled(moment)
        takes_up(one, moment, front) and takes_up(other, moment, front)
      }
    }
  }

  reaches.any(one => reaches.any(other => one.runs_into(other)))
}
