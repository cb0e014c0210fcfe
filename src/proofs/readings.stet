// Why the logs that `split_and_fill` builds lose, invent and double no flight.

part of readings

spec fn are_pieces_of(pieces: [Usage], whole: Usage) -> Bool {
  pieces.last()?.period.until == whole.period.until
    and (every piece in pieces { is_piece_of(piece, whole) })
    and cover(pieces, whole)
    and every rating: Text { sum_at(pieces, rating) == count_at(whole.flights, rating) }
}

spec fn are_apart(logs: [Usage]) -> Bool {
  every later in 0..logs.size {
    every earlier in 0..later { logs[earlier].period.until <= logs[later].period.from }
  }
}

// Whether the logs add up to this one, and no later ones can change that.
spec fn is_closed(logs: [Usage], whole: Usage) -> Bool {
  add_up_to(logs, whole) and logs.last() is some(last) and whole.period.until <= last.period.until
}

// What holds of the two logbooks once these drafts have been added.
spec fn are_done(drafts: [Draft], logbook: [Usage], possible: [Usage]) -> Bool {
  are_kept = every draft in drafts {
    if draft.is_written {
      is_closed(possible, draft.log) and add_up_to(logbook, draft.log) and cover(logbook, draft.log)
    }
  }

  are_kept and every log in logbook {
    is_closed(possible, log) and any draft in drafts { is_piece_of(log, draft.log) }
  }
}

proof fn later_logs_add_nothing(logs: [Usage], later: [Usage], whole: Usage) {
  require add_up_to(logs, whole), every log in later { whole.period.until <= log.period.from }

  claim add_up_to(logs + later, whole)
}

proof fn pieces_add_up(earlier: [Usage], pieces: [Usage], whole: Usage) {
  require are_pieces_of(pieces, whole),
    every log in earlier { log.period.until <= whole.period.from }

  claim add_up_to(earlier + pieces, whole)
}

proof fn one_more_is_done(
  drafts: [Draft],
  logbook: [Usage],
  possible: [Usage],
  next: Draft,
  kept: [Usage],
  pieces: [Usage],
) {
  require are_done(drafts, logbook, possible), are_pieces_of(pieces, next.log)
  require are_apart(possible + pieces)
  require identical(kept, pieces)
    or (if next.is_written { identical(kept, [next.log]) } else { kept.is_empty() })

  claim are_done(drafts + [next], logbook + kept, possible + pieces)

  prove every at, piece in pieces {
    identical((possible + pieces)[possible.size + at], piece)
      and is_closed(possible + pieces, piece)
  }

  pieces_add_up(possible, pieces, next.log)

  if next.is_written { pieces_add_up(logbook, kept, next.log) }

  prove every log in logbook { is_closed(possible + pieces, log) } by {
    later_logs_add_nothing(possible, pieces, log)
  }
}
