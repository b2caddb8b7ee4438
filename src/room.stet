// Remembers that a report was turned away for lack of room, so that no door is granted meanwhile.
//
// The store's reserve only takes small changes. So a disk that's nearly full may have no room for a
// sighting or a closing that's about many animals, and still have enough for a grant.

// Long enough for the report's sender to try again, which starts it afresh if there's still no
// room.
const pause = 1m

pub type Shortage { until: MonotonicTime = MonotonicTime.distant_past() }

pub fn Shortage.new() -> Shortage { Shortage {} }

pub fn Shortage.note_lost_report(edit self, now: MonotonicTime) { @until = now + pause }

pub fn Shortage.is_short(self, now: MonotonicTime) -> Bool { now < @until }

pub locked port Room = Shortage { note_lost_report, is_short }
