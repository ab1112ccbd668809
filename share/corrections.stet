// Which of a book's captions have been corrected since some earlier time. A time is given as the
// book's count of corrections then, so a caption that's changed and changed back still counts.
// src/captions.stet says where those counts are kept.
import ./collation { Gathering, Plate, PlateNumber }

// The count just after each plate's latest correction.
pub data LastCorrected { by_plate: Map<PlateNumber, Int> = Map() }

pub fn LastCorrected.is_after(self, number: PlateNumber, count: Int) -> Bool {
  @by_plate.get(number) is some(latest) and latest > count
}

// The book has this plate, with this caption.
pub spec fn has_plate(gatherings: [Gathering], plate: Plate) -> Bool {
  any gathering in gatherings { gathering.plates.has(plate) }
}

fn plates_of(gatherings: [Gathering]) -> List<Plate> {
  claim every plate: Plate { result.has(plate) == has_plate(gatherings, plate) }

  gatherings.flat_map(gathering => copy gathering.plates)
}

// The plates of one book whose captions differ between two times, as they are at the later one.
pub fn recaptioned(was: [Gathering], now: [Gathering]) -> List<Plate> {
  claim every plate: Plate {
    result.has(plate) == (has_plate(now, plate) and not has_plate(was, plate))
  }

  earlier = Set.of(plates_of(was))
  plates_of(now).filter(plate => not earlier.has(plate))
}

pub fn LastCorrected.record(edit self, was: [Gathering], now: [Gathering], count: Int) {
  claim every plate: Plate {
    if has_plate(now, plate) and not has_plate(was, plate) { @by_plate.get(plate.number) == count }
  }

  claim every number: PlateNumber {
    @by_plate.get(number) == count or @by_plate.get(number) == (old @by_plate).get(number)
  }

  for plate in recaptioned(was, now) { @by_plate[plate.number] = count }
}

// If the count isn't known, any plate may have been corrected since.
pub fn LastCorrected.since(self, count: Int?, gatherings: [Gathering]) -> List<Plate> {
  claim every plate: Plate {
    result.has(plate)
      == (has_plate(gatherings, plate)
        and (count is not some(then) or @is_after(plate.number, then)))
  }

  plates_of(gatherings).filter(plate => count is not some(then) or @is_after(plate.number, then))
}
