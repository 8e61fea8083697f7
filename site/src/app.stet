import ./game
import ./samples { Samples }
import ./workbench { Workbench }

view Page() {
  <main class="dark stage-{game.walk.stage.name}">
    <header>
      <hgroup>
        <h1>"Match the Beach Sand"</h1>
        <p>"Coral chewed by parrotfish, chips of shell and dark rock. No two grains are alike."</p>
      </hgroup>
    </header>
    <div class="bench">
      <Samples/>
      <Workbench/>
    </div>
  </main>
}
