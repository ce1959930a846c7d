#!/bin/sh
# A copy of a tracker would send its notices again, miss its late entries and give out its ids. So
# each program that would make one has to be refused, whether or not it says `copy`.
set -eu

mkdir -p tmp
folder=$(mktemp -d tmp/copies.XXXXXX)
trap 'rm -r "$folder"' EXIT
status=0

# Takes what the program does, the error that stet has to give (or "none"), and the program.
check() {
  cat > "$folder/caller.stet" <<END
import lapse { Tracker }
import time { Date }

pub data Club { tracker: Tracker }

const today = Date { year: 2027, month: 1, day: 7 }

$3
END
  if stet check "$folder/caller.stet" > "$folder/output" 2>&1; then
    got=none
  else
    got=$(sed -n 's/.*: error: \([a-z-]*\):.*/\1/p' "$folder/output" | sort -u)
  fi

  if [ "$got" != "$2" ]; then
    echo "$1: expected the error $2, but got $got"
    cat "$folder/output"
    status=1
  fi
}

check "firing a club's own tracker" none '
pub fn daily(edit club: Club) { club.tracker.fire_due(today) }'

# The club's tracker never learns what was sent, so the same notices go out every day.
check "firing a tracker that was read from a club" take-needed '
pub fn daily(club: Club) {
  var tracker = club.tracker
  tracker.fire_due(today)
}'

# The club's tracker never sees the entries, so it reminds a pilot who is current.
check "logging to a tracker after storing it" use-after-move '
pub fn open(take tracker: Tracker, pilot: lapse.PilotId, late: [lapse.Entry]) -> Club {
  club = Club { tracker }
  tracker.log(pilot, late, today)
  club
}'

# Bo and Cy get the same id, so landings that are logged for Bo make Cy current.
check "going back to a copy" unmet-trait '
pub fn undo(edit tracker: Tracker) -> (lapse.PilotId, lapse.PilotId) {
  backup = copy tracker
  bo = tracker.add_pilot("Bo")
  tracker = backup
  (bo, tracker.add_pilot("Cy"))
}'

exit $status
