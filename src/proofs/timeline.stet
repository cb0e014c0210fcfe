// What other modules' proofs need to know of a timeline.

part of timeline

pub proof fn unbroken_has_name(timeline: Timeline, moment: Moment) {
  require timeline.is_unbroken()
  require timeline.stays.first() is some(first) and first.from <= moment

  claim timeline.name_at(moment) is not none

  spec latest = timeline.stays.find_last_where(stay => stay.from <= moment)
  prove latest is some(at) and timeline.stays[at].has(moment)
}
