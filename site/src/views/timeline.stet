// The slider that moves through the days.
import icons { Icon }
import ../rules/mesh { day_name, last_day }
import ../state/blind
import ../state/calendar
import ../state/commands

pub view Timeline() {
  <div class="timeline" class.shut={blind.are_days_shut}>
    <button
      class="icon"
      aria-label={if calendar.play.running { "Pause" } else { "Play the ten days" }}
      disabled={blind.are_days_shut}
      on.click={if calendar.play.running { calendar.play.stop() } else { calendar.play() }}
    >
      <Icon name={if calendar.play.running { icons.pause } else { icons.play }}/>
    </button>
    <div class="days">
      <input
        type="range"
        aria-label="Day"
        aria-valuetext={day_name(calendar.day)}
        min="0"
        max={last_day}
        value={calendar.day}
        disabled={blind.are_days_shut}
        on.input={calendar.go_to(value)}
        on.keydown={commands.leave_arrows_alone(event)}
      />
      <ol aria-hidden="true">
        for day in 0..=last_day { <li>"{day}"</li> }
      </ol>
    </div>
    <output>{day_name(calendar.day)}</output>
    if blind.are_days_shut { <p>"The days stay shut until you call the judge."</p> }
  </div>
}
