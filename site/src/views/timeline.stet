// The slider that moves through the days.
import icons { Icon }
import ../rules/mesh { last_day }
import ../state/calendar
import ../state/commands

pub view Timeline() {
  <div class="timeline">
    if calendar.play.running {
      <button class="icon" aria-label="Pause" on.click={calendar.go_to(calendar.day)}>
        <Icon name={icons.pause}/>
      </button>
    } else {
      <button class="icon" aria-label="Play the ten days" on.click={calendar.play()}>
        <Icon name={icons.play}/>
      </button>
    }
    <div class="days">
      <input
        type="range"
        aria-label="Day"
        aria-valuetext={calendar.name_of(calendar.day)}
        min="0"
        max={last_day}
        value={calendar.day}
        on.input={calendar.go_to(value)}
        on.keydown={commands.leave_arrows_alone(event)}
      />
      <ol aria-hidden="true">
        for day in 0..=last_day { <li>"{day}"</li> }
      </ol>
    </div>
    <output>{calendar.name_of(calendar.day)}</output>
  </div>
}
