import ./helpers { seed, set_dials, turtle_notch }
import ./recipe { middling }
import ./walk { Walk }
import ./walk_helpers { after_beaches }

// Turtle Notch, sieved untouched for 36.
fn first_visit() -> Visit { after_beaches(Walk(seed), 1).visits[0] }

fn Practice.attempt(edit self, dials: Recipe) {
  @adjust()
  @set_dials(dials)
  @check()
}

test "a try is checked once, and its dials are locked until it's adjusted" {
  var practice = Practice(first_visit(), 0)
  practice.check()
  practice.set_dials(turtle_notch)
  practice.check()
  expect practice.tries == [36] and practice.dials == middling
  practice.attempt(turtle_notch)
  expect practice.tries == [36, 100] and practice.hint() is none
  expect Property.all.map(property => practice.gain(property)) == [66, 77, 77, 33]
}

test "each turn pours new grains, and so does the same turn when practice is opened again" {
  visit = first_visit()
  var mixes: List<Pinch> = [visit.mix]
  for opening in 0..2 {
    var practice = Practice(visit, opening)
    for _ in 0..2 {
      practice.set_dials(middling)
      expect not mixes.has(practice.mix)
      mixes.push(practice.mix)
    }
  }
}

type Move = turn(Recipe) | check | adjust | reopen

test "the run and the best are those of a plain list of every try" (moves: List<Move>) {
  set_time_limit(120s)
  visit = first_visit()
  var practice = Practice(visit, 0), bests = Bests()
  var run = List<Points>(), ever = List<Points>()
  for move in moves {
    match move {
      :turn(dials) => practice.set_dials(dials)
      :check if practice.is_checked => practice.check()
      :check => {
        run.push(judge(visit.sample, practice.mix).total())
        ever.push(judge(visit.sample, practice.mix).total())
        practice.check()
      }
      :adjust => practice.adjust()
      :reopen => {
        practice = Practice(visit, ever.size)
        run.clear()
      }
    }

    bests.record(practice)
    expect practice.tries == run[max(run.size - 6, 0)..]
    expect bests.at("Turtle Notch") == ever.filter(total => total > 36).max()
    expect bests.at("Cowrie Cove") is none
  }
}
