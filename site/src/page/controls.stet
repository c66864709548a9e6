// The toolbar.
import icons { Icon }
import ./commands { Command }
import ./studio

pub view Controls() {
  live is_paused = studio.running.pace == :paused

  <footer class="controls">
    <div class="toolbar">
      <div role="group" aria-label="The beat">
        <Button command={:pause_or_play}>
          <Icon name={if @is_paused { icons.play } else { icons.pause }}/>
        </Button>
        <Button command={:step}><Icon name={icons.step_forward}/></Button>
        <Button command={:hurry}><Icon name={icons.fast_forward}/></Button>
        <Button command={:help}><Icon name={icons.info}/></Button>
      </div>
    </div>
  </footer>
}

view Button(command: Command, children: view(), ...button) {
  <button
    class="ghost icon"
    aria-label={command.label}
    data-tip={command.label}
    data-tip-keys={command.keys.upper_ascii()}
    on.click={commands.run(command)}
    ...
  >
    children()
  </button>
}
