// The way into practice and out of it, and the panel beside the samples while a try is mixed.
import browser
import ./dials { Dials }
import ./fingers
import ./practicing
import ./walk { Visit }

// A focus ring reaches 4 pixels beyond its dial.
const ring_room = 6.0

pub view PracticeButton(visit: Visit, ...button) {
  <button
    on.mount={await practicing.resume_if_left(visit.name, element)}
    on.click={practicing.open(visit)}
    ...
  >
    "Practice"
  </button>
}

pub view BestTry(beach: Str) {
  if practicing.bests.at(beach) is some(total) { <p class="practiced">"Practiced to {total}"</p> }
}

pub view PracticeHeader(beach: Str) {
  <header>
    <hgroup>
      <h1>"Practice at {beach}"</h1>
      <p>"This doesn't count toward your walk"</p>
    </hgroup>
    <button on.click={practicing.go_back()}>"Back"</button>
  </header>
}

pub view PracticeBench() {
  // The page may still be scrolled down to the button that led here.
  task start_at_top { Window.scroll("html", 0, 0) }

  // A phone's address bar changes only the height, and does that while the page is being scrolled.
  task follow_turns_of_the_phone {
    loop {
      width = Window.size().0
      await Window.wait_for(["resize"])
      if Window.size().0 != width { uncover_focused_dial() }
    }
  }

  <section
    class="panel"
    aria-label="Workbench"
    on.focusin={uncover_focused_dial()}
    on.input={if browser.event_of(event.handle)?.target_element is some(dial) { uncover(dial) }}
  >
    <Dials on.turn={practicing.set_dials(value)}/>
    <div class="actions">
      <button class="primary" on.click={practicing.check()}>"Check this try"</button>
    </div>
  </section>
}

fn uncover_focused_dial() {
  uncover(document.query_selector(".dials :focus") else return)
}

// The browser only scrolls to a dial that's tabbed to, and not to one that's pressed while it's
// half hidden, or turned after it has been scrolled away.
fn uncover(slider: Element) {
  dial = slider.get_bounding_client_rect()
  tray = (document.query_selector(".tray") else return).get_bounding_client_rect()
  ceiling = if dial.left < tray.right { tray.bottom } else { 0.0 }

  // Making room for a ring would move a dial that's in view from under a finger.
  room = if fingers.are_on(slider) { 0.0 } else { ring_room }
  hidden_above = max(ceiling - (dial.top - room), 0.0)
  hidden_below = max(dial.bottom + room - F64(window.inner_height), 0.0)
  window.scroll_by(0, hidden_below - hidden_above)
}
