// The way into practice and out of it, and the panel beside the samples while a try is mixed.
import browser
import ./dials { Dials }
import ./practicing
import ./scrolling
import ./walk { Visit }

pub view PracticeButton(visit: Visit, ...button) {
  <button
    on.mount={await practicing.resume_if_left(visit.name, element)}
    on.click={practicing.open(visit)}
    ...
  >
    "Practice"
  </button>
}

pub view BestTry(beach: Str) {
  if practicing.bests.at(beach) is some(total) { <p class="practiced">"Practiced to {total}"</p> }
}

pub view PracticeHeader(beach: Str) {
  <header>
    <hgroup>
      <h1>"Practice at {beach}"</h1>
      <p>"This doesn't count toward your walk"</p>
    </hgroup>
    <button on.click={practicing.go_back()}>"Back"</button>
  </header>
}

pub view PracticeBench() {
  // The page may still be scrolled down to the button that led here.
  task start_at_top { scrolling.to_top() }

  // A phone's address bar changes only the height, and does that while the page is being scrolled.
  task follow_turns_of_the_phone {
    loop {
      width = Window.size().0
      await Window.wait_for(["resize"])
      if Window.size().0 != width { scrolling.to_focused_dial() }
    }
  }

  <section
    class="panel"
    aria-label="Workbench"
    on.focusin={scrolling.to_focused_dial()}
    on.input={
      if browser.event_of(event.handle)?.target_element is some(dial) { scrolling.to_dial(dial) }
    }
  >
    <Dials on.turn={practicing.set_dials(value)}/>
    <div class="actions">
      <button class="primary" on.click={practicing.check()}>"Check this try"</button>
    </div>
  </section>
}
