// Measures how long the leader has left one follower unserved. Every time here is that of a ping,
// and `heard` is the latest that the follower has answered.
import /src/leader { max_lag }
import /src/protocol { Time, tick_interval }

// A follower is neglected if it has answered pings for this long without being served. That has to
// show before the leader asks to drop it, and mustn't come about by a few lost packets. It counts
// for as long again once it's over, since the follower may still be dropped for it.
const patience = max_lag / 2

// Short outages add up over this long, since they put a follower behind as surely as one long one.
const outage_window = max_lag

// What an answer to a ping says of the leader.
pub type Verdict =
  | excused    // The follower was served, or was away itself.
  | complaint  // It went unserved.
  | neither    // It has only just restarted, or is the leader itself.

pub type Neglect {
  last_served: Time,  // The latest ping at which it had no complaint.
  pub readonly unserved_pings: Set<Time> = Set(),  // The recent pings at which it had one.
  last_neglected: Time? = none,  // The latest ping by which it had gone unserved for too long.
}

// The claims use these terms. They give the limits as README.md does, and share nothing with the
// code that decides.
spec fn Neglect.is_long_in_one_stretch(self, heard: Time) -> Bool { heard - @last_served > 500ms }

spec fn Neglect.is_long_in_all(self) -> Bool { @unserved_pings.size * 20 > 500 }

pub spec fn Neglect.counts_against_leader(self, heard: Time) -> Bool {
  @is_long_in_one_stretch(heard) or (@last_neglected is some(time) and heard - time <= 500ms)
}

// The total only has pings from the follower's last second, and from after `since`. One that's over
// 500 ms has been noted as neglect.
pub spec fn Neglect.is_current(self, since: Time, heard: Time) -> Bool {
  @last_served >= since
    and (every ping in @unserved_pings { ping > since and 0s <= heard - ping < 1s })
    and (not @is_long_in_all() or @last_neglected == heard)
}

// Any neglect that's newly noted is of a follower that has just gone unserved for over 500 ms, in
// one stretch or in all within the last second.
pub spec fn Neglect.is_fairly_noted(self, earlier: Neglect, heard: Time) -> Bool {
  @last_neglected is none
    or @last_neglected == earlier.last_neglected
    or (@last_neglected == heard and (@is_long_in_one_stretch(heard) or @is_long_in_all()))
}

pub fn Neglect.new(now: Time) -> Neglect { Neglect { last_served: now } }

// Notes the follower's answer to this ping, which a later answer may have overtaken.
pub fn Neglect.note(edit self, verdict: Verdict, ping: Time, heard: Time) {
  match verdict {
    :excused => {
      @last_served = max(@last_served, ping)
      @unserved_pings.swap_remove(ping)  // A repeated ping can be answered both ways.
    }
    :complaint => if ping > @last_served { @unserved_pings.add(ping) }
    :neither => {}
  }

  @unserved_pings.retain(unserved => heard - unserved < outage_window)
  unserved_in_all = tick_interval * @unserved_pings.size
  if heard - @last_served > patience or unserved_in_all > patience { @last_neglected = heard }
}

pub fn Neglect.is_recent(self, heard: Time) -> Bool {
  @last_neglected is some(time) and heard - time <= patience
}
