// What a beach's card and the logbook's summary both show of the beach that comes next.
import ./game
import ./switch { Switch }

pub view Forecast() {
  live score = game.walk.score()
  live reason = if @score.total() == 100 {
    "since you missed nothing at {game.walk.beach_name()}"
  } else {
    "which you matched worst at {game.walk.beach_name()}"
  }

  <p class="forecast">
    "{game.walk.beach_name(ahead: 1)} will differ most in "
    <strong>{@score.weakest().label.lower_ascii()}</strong>
    ", {@reason}."
  </p>
}

pub view CoarseSwitch() {
  <Switch
    label="Keep to coarser sand"
    is_on={game.keeps_coarse}
    on.flip={game.set_keeps_coarse(value)}
  />
}
