// An itinerary as a guest writes it: its JSON, which fields make a leg, and the order that its legs
// are saved in. travel.stet works out what it comes to on the places' clocks.
import json { Json }
import sql { Row }
import ./journeys { AirportMinutes, Journey }
import ./times { Day, WallTime }
import ./travel

pub data WrittenLeg {
  from: Day? = none,
  departs: WallTime? = none,
  arrives: WallTime? = none,
  place_id: Int,
  minutes_before: AirportMinutes? = none,
  minutes_after: AirportMinutes? = none,
}
  where if from is none {
    departs is not none and arrives is not none
  } else {
    departs is none and arrives is none and minutes_before is none and minutes_after is none
  }, "must have either from, or departs and arrives with any minutes for airports"

pub WrittenLeg is Json { null_is_none = false }
pub WrittenLeg is Row { from as "from_date" }

pub fn WrittenLeg.way(self) -> travel.Way {
  if @from is some(day) { return :dated(day) }
  :journey(Journey {
    departs: @departs else panic("a leg with no date has both times"),
    arrives: @arrives else panic("a leg with no date has both times"),
    minutes_before: @minutes_before else 0,
    minutes_after: @minutes_after else 0,
  })
}

pub type Legs = List<WrittenLeg> where it.size <= 500, "can have at most 500 legs"

pub data Itinerary { home_place_id: Int, legs: Legs }
pub Itinerary is Json

pub fn Itinerary.has_journey(self) -> Bool { @legs.any(leg => leg.from is none) }

// Returns the legs as they're saved and shown: in their order, and with each journey's minutes.
pub fn Itinerary.legs_to_keep(self) -> List<WrittenLeg> {
  if not @has_journey() {
    return @legs.sorted_by(leg => leg.from else panic("it has no journey"))
  }

  @legs.map(leg => {
    :journey(journey) = leg.way() else return leg
    WrittenLeg {
      ..leg,
      minutes_before: journey.minutes_before,
      minutes_after: journey.minutes_after,
    }
  })
}
