// Whose a flight is, after any calls at all. There's no model here: each test only looks at which
// calls were accepted, and at what the club can do afterward.

import lapse { Flight, PilotId }
import runs
import ./club { Airfield, Mail, Outbox, landings, withdrawn }

with Mail = Outbox {}

type Slot = Int where 0 <= it <= 2
type Reference = a | b
type Landings = Int where 0 <= it <= 3

type Step =
  | send(Slot, Reference, Landings)
  | correct(Slot, Reference, Landings)
  | move(Slot, Reference, Slot)
  | restart

fn flight_of(reference: Reference, count: Landings) -> Flight {
  if count == 0 { return withdrawn(reference.name) }
  Flight { reference: reference.name, entries: [landings("2027-01-02", count)] }
}

// A club, and what its moves have done. `left` has each flight that was moved from a pilot, and
// hasn't been moved to them since.
type History { airfield: Airfield, pilots: List<PilotId>, left: Set<(Slot, Reference)> = Set() }

// Two pilots start with a flight each, so that short runs have some to move.
fn History.new() -> History {
  var airfield = Airfield.new()
  pilots = ["Ann", "Bo", "Cy"].map(name => airfield.enroll(name))
  expect airfield.send(pilots[0], [flight_of(:a, 3)]) == []
  expect airfield.send(pilots[1], [flight_of(:b, 3)]) == []
  History { airfield, pilots }
}

// A call that's refused is just passed over.
fn History.take_step(edit self, step: Step) {
  match step {
    :send(pilot, reference, count) => {
      _ = @airfield.send(@pilots[pilot], [flight_of(reference, count)])
    }
    :correct(pilot, reference, count) => {
      _ = @airfield.correct(@pilots[pilot], flight_of(reference, count)) catch _ { return }
    }
    :move(from, reference, to) => {
      _ = @airfield.tracker.move_flight(@pilots[from], reference.name, @pilots[to]) catch _ {
        return
      }

      @left.add((from, reference))
      @left.swap_remove((to, reference))
    }
    :restart => {
      saved = @pilots.map(pilot => @airfield.save(pilot))
      @airfield = Airfield.new()
      @pilots = saved.map(list => @airfield.restore("a pilot", list))
    }
  }
}

fn History.held(self, pilot: Slot, reference: Reference) -> Flight? {
  @airfield.tracker.flights(@pilots[pilot]).first_where(each => each.reference == reference.name)
}

// Finds out by correcting it to what it already is.
fn History.can_correct(edit self, pilot: Slot, reference: Reference) -> Bool {
  flight = @held(pilot, reference) else return false
  same = Flight { reference: flight.reference, entries: flight.entries }
  _ = @airfield.correct(@pilots[pilot], same) catch _ { return false }
  true
}

test "a flight that has left a pilot isn't theirs until it's moved to them" (steps: List<Step>) {
  runs.keeping(() => {
    var history = History.new()
    for step in steps {
      history.take_step(step)
      for pilot in 0..3 {
        for reference in Reference.all {
          flight = history.held(pilot, reference) else continue
          has_left = history.left.has((pilot, reference))
          expect history.can_correct(pilot, reference) == not has_left
          expect flight.has_moved_away == has_left
          if has_left { expect flight.entries == [] }
        }
      }

      for (pilot, reference) in copy history.left {
        (from, to) = (history.pilots[pilot], history.pilots[(pilot + 1) % 3])
        expect history.airfield.correct(from, flight_of(reference, 3)) fails :moved_away(_)
        expect history.airfield.tracker.move_flight(from, reference.name, to) fails :moved_away(_)
      }
    }
  })
}

fn History.count_correctable(edit self, reference: Reference) -> Int {
  var count = 0
  for pilot in 0..3 {
    if @can_correct(pilot, reference) { count += 1 }
  }

  count
}

// A flight that took another's place would leave one fewer, even if both were withdrawn.
test "a move leaves the club as many flights to correct as it had" (
  steps: List<(Step, Slot, Slot)>,
) {
  runs.keeping(() => {
    var history = History.new()
    for (step, from, to) in steps {
      history.take_step(step)
      for reference in Reference.all {
        before = history.count_correctable(reference)
        history.take_step(:move(from, reference, to))
        expect history.count_correctable(reference) == before
      }
    }
  })
}
