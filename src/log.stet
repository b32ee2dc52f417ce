// A replica's log, and how two replicas compare epochs to find where their logs diverge.
//
// The epochs along a log never fall. Only one leader writes in an epoch, so two logs that have the
// same epoch at an offset are the same up to there.

// A numbered term of leadership. Epoch 0 is the time before the first election.
pub type Epoch = Size

// A record's position in a log, counted from 0.
pub type Offset = Size

// A value's position among all the values of all sends, counted from 0.
pub type Serial = Size

// `sent_count` is how many records came from sends, up to and including this one. So a write's
// record repeats the count before it, and the sent value with serial n raises it to n + 1.
pub data Record { epoch: Epoch, value: Text, sent_count: Size }

// Where a log ends: how many records it has, and the epoch of the last one, or 0 if it's empty.
pub data Tip { size: Offset, epoch: Epoch }

pub spec fn is_in_epoch_order(log: [Record]) -> Bool {
  every j in 0..log.size {
    every i in 0..j { log[i].epoch <= log[j].epoch }
  }
}

pub fn tip_of(log: [Record]) -> Tip { Tip { size: log.size, epoch: log.last()?.epoch else 0 } }

// How many sent values the log holds. They're always the first that were sent, in order.
pub fn sent_count_of(log: [Record]) -> Size { log.last()?.sent_count else 0 }

// Where the log has this sent value, or the log's size if it doesn't.
pub fn offset_of_sent(log: [Record], serial: Serial) -> Offset {
  claim result <= log.size
  claim result == 0 or log[result - 1].sent_count <= serial
  claim result == log.size or log[result].sent_count > serial

  log.partition_point(record => record.sent_count <= serial)
}

// Whether a log that ends at `tip` is a prefix of this one.
pub fn passes_through(log: [Record], tip: Tip) -> Bool {
  tip.size == 0 or (tip.size <= log.size and log[tip.size - 1].epoch == tip.epoch)
}

// The tip that the log would have without its records from epochs after this one.
pub fn tip_as_of(log: [Record], epoch: Epoch) -> Tip {
  claim result.size <= log.size and result.epoch <= epoch
  claim if is_in_epoch_order(log) {
    every i in 0..log.size {
      if i < result.size { log[i].epoch <= result.epoch } else { log[i].epoch > epoch }
    }
  }

  tip_of(log[..log.partition_point(record => record.epoch <= epoch)])
}

// How many records a follower keeps, given the leader's tip as of the follower's last epoch. What's
// left may still diverge in an earlier epoch, which the next comparison finds.
pub fn size_to_keep(log: [Record], leader_tip: Tip) -> Offset {
  claim result <= log.size
  claim if is_in_epoch_order(log) {
    every i in 0..log.size {
      (i < result) == (i < leader_tip.size and log[i].epoch <= leader_tip.epoch)
    }
  }

  min(leader_tip.size, tip_as_of(log, leader_tip.epoch).size)
}
