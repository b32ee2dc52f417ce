# insync

A simulated event log whose leader waits for a changing set of caught-up followers. See SPEC.md.
