import ./dead_spots { DeadSpots }
import ./field_guide { FieldGuide }
import ./findings { Findings }
import ./game
import ./logbook { Logbook, Summary }
import ./on_show
import ./practice { Practice }
import ./practice_bench { PracticeBench, PracticeHeader }
import ./practicing
import ./samples { Samples }
import ./scorecard { Scorecard }
import ./scrolling
import ./sorting { Sifting, Sorting }
import ./tray
import ./try_card { TryCard }
import ./walk { Walk, beach_count }
import ./wipes
import ./workbench { Workbench }

// Only moving on can change a walk whose beach is sieved, and practice shows neither of these.
claim never uses Walk.move_on except [Scorecard, Summary]

// Nothing is saved but the best walk, as its last beach is sieved.
claim never uses Storage.set except [game.sieve]

view Page() {
  <main
    class="dark stage-{on_show.stage.name}"
    class.walk={practicing.current is none}
    class.practice={practicing.current is not none}
    on.mount={wipes.listen()}
  >
    if practicing.current is some(practice) {
      <PracticeScreen practice={practice}/>
    } else {
      <WalkScreen/>
    }
    <DeadSpots/>
  </main>
}

view WalkScreen() {
  <header>
    <hgroup>
      <h1>"Match the Beach Sand"</h1>
      <p>"Coral chewed by parrotfish, chips of shell and dark rock. No two grains are alike."</p>
    </hgroup>
    <Trail/>
  </header>
  <div class="bench">
    if on_show.stage == :home { <Logbook/> } else { <Tray/> }
    match on_show.stage {
      :arriving | :looking | :mixing => <Workbench/>
      :sieved if tray.sift.running => <Sifting/>
      :sieved => <Scorecard/>
      :home => <Summary/>
    }
  </div>
}

view PracticeScreen(practice: Practice) {
  <PracticeHeader beach={practice.visit.name}/>
  <div class="bench">
    <Tray/>
    if not practice.is_checked {
      <PracticeBench/>
    } else if tray.sift.running {
      <Sifting/>
    } else {
      <TryCard practice={practice}/>
    }
  </div>
}

view Tray() {
  <div class="tray">
    <Samples/>
    if on_show.stage == :sieved {
      <Sorting/>
      if not tray.sift.running {
        <Findings/>
        <button class="primary to-score" on.click={scrolling.to_score()}>"Score ↓"</button>
      }
    } else if practicing.current is none {
      <FieldGuide/>
    }
  </div>
}

// A stepping stone for each beach of the walk, which shows its score once it has one.
view Trail() {
  <p class="progress">"Beach {game.walk.beach_number()} of {beach_count}"</p>
  <ol class="trail" aria-label="Scores on this walk">
    for number in 1..=beach_count {
      is_here = number == game.walk.beach_number()
      <li class.here={is_here}>
        if game.walk.visits.get(number - 1) is some(visit) and not (is_here and tray.sift.running) {
          <strong>"{visit.score().total()}"</strong>
        }
      </li>
    }
  </ol>
}
