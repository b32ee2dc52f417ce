// Why a log has each sent value once, in the order sent, with none skipped.
//
// A leader only appends the sent value that comes next after those in its own log, and every other
// log is a copy of the start of some leader's.
import /src/log { Record }

// How many sent values there are below this offset.
pub spec fn count_below(log: [Record], offset: Int) -> Int {
  if 0 < offset <= log.size { log[offset - 1].sent_count } else { 0 }
}

// Whether the record is a write's, or else has the next of the `sent` values after that many.
pub spec fn follows_on(record: Record, count: Int, sent: [Text]) -> Bool {
  record.sent_count == count
    or (record.sent_count == count + 1 and 0 <= count < sent.size and record.value == sent[count])
}

pub spec fn is_in_sequence(log: [Record], sent: [Text]) -> Bool {
  opaque

  every offset in 0..log.size { follows_on(log[offset], count_below(log, offset), sent) }
}

// The values in the log that came from sends.
pub spec fn sent_values(log: [Record]) -> [Text] {
  last = log.last() else return []
  earlier = sent_values(log[..log.size - 1])
  if last.sent_count == count_below(log, log.size - 1) { earlier } else { earlier + [last.value] }
}

pub spec fn counts_never_fall(log: [Record]) -> Bool {
  every j in 0..log.size {
    every i in 0..j { log[i].sent_count <= log[j].sent_count }
  }
}

pub proof fn prefix_is_in_sequence(prefix: [Record], log: [Record], sent: [Text]) {
  require is_in_sequence(log, sent), prefix.is_prefix_of(log)
  claim is_in_sequence(prefix, sent)
}

pub proof fn next_keeps_sequence(log: [Record], record: Record, sent: [Text]) {
  require is_in_sequence(log, sent), follows_on(record, count_below(log, log.size), sent)
  claim is_in_sequence(log + [record], sent)
}

pub proof fn sending_keeps_sequence(log: [Record], sent: [Text], more: [Text]) {
  require is_in_sequence(log, sent)
  claim is_in_sequence(log, sent + more)
}

pub proof fn sequence_is_sorted(log: [Record], sent: [Text]) {
  require is_in_sequence(log, sent)
  claim counts_never_fall(log)

  if log.size > 0 { sequence_is_sorted(log[..log.size - 1], sent) }
}

// The point of it all.
pub proof fn sequence_is_what_was_sent(log: [Record], sent: [Text]) {
  require is_in_sequence(log, sent)
  claim sent_values(log).is_prefix_of(sent), sent_values(log).size == count_below(log, log.size)

  if log.size > 0 { sequence_is_what_was_sent(log[..log.size - 1], sent) }
}
