// The controls that wind the log back, to show what was known on an earlier day.
import icons { Icon }
import locale
import ../viewing

pub view LookBack() {
  live most = viewing.most_days_back

  <section class="panel look-back">
    <p>
      <small>"What was known on"</small>
      <strong>{locale.date(viewing.shown_day)}</strong>
    </p>
    <button class="small" disabled={@most == 0} on.click={toggle_replay()}>
      if viewing.replay.running {
        <Icon name={icons.pause}/> "Pause"
      } else {
        <Icon name={icons.play}/> if viewing.days_back == 0 { "Replay" } else { "Play" }
      }
    </button>
    <input
      type="range"
      aria-label="Day shown"
      aria-valuetext={locale.date(viewing.shown_day)}
      min="0"
      max={@most}
      disabled={@most == 0}
      value={@most - viewing.days_back}
      on.input={viewing.look_back(@most - value)}
    />
  </section>
}

fn toggle_replay() {
  if viewing.replay.running { viewing.replay.stop() } else { viewing.replay() }
}
