// The toolbar.
import icons { Icon }
import page
import ./chimes
import ./choices
import ./commands { Command }
import ./notices
import ./studio
import ./tools { Tool }

// How far down the window the controls begin.
pub fn top() -> F64? { page.rect(".controls")?.y }

pub view Controls() {
  live is_paused = studio.running.pace == :paused

  <footer class="controls">
    // The trays that are put away still take up room, so a change of tool doesn't move the city.
    for tool in Tool.all {
      <div class="tray" class.put-away={tool != tools.tool}>
        <notices.Hint tool={tool}/>
        if tool == :paint { <choices.Paintbox/> }
      </div>
    }
    <div class="toolbar">
      <div role="group" aria-label="Tools">
        <ToolButton command={:watch} tool={:watch}><Icon name={icons.eye}/></ToolButton>
        <ToolButton command={:paint} tool={:paint}><Icon name={icons.brush}/></ToolButton>
        <ToolButton command={:route} tool={:route}><Icon name={icons.route}/></ToolButton>
        <ToolButton command={:fork} tool={:fork}><Icon name={icons.split}/></ToolButton>
        <ToolButton command={:cut} tool={:cut}><Icon name={icons.scissors}/></ToolButton>
      </div>
      <div role="group" aria-label="The design">
        <choices.PictureMenu/>
        <choices.RoutesMenu/>
        <Button command={:undo} disabled={not studio.history.can_undo()}>
          <Icon name={icons.undo_2}/>
        </Button>
        <Button command={:redo} disabled={not studio.history.can_redo()}>
          <Icon name={icons.redo_2}/>
        </Button>
        <Button command={:loading_sheet}>
          <Icon name={icons.clipboard_list}/>
          <span class="wide-only sheet-label">"Loading sheet"</span>
        </Button>
      </div>
      <div role="group" aria-label="The beat">
        <Button command={:pause_or_play}>
          <Icon name={if @is_paused { icons.play } else { icons.pause }}/>
        </Button>
        <Button command={:step}><Icon name={icons.step_forward}/></Button>
        <Button command={:hurry}><Icon name={icons.fast_forward}/></Button>
        <Button command={:chimes} aria-pressed={chimes.is_on}>
          <Icon name={if chimes.is_on { icons.bell } else { icons.bell_off }}/>
        </Button>
        <Button command={:help}><Icon name={icons.info}/></Button>
      </div>
    </div>
  </footer>
}

view ToolButton(command: Command, tool: Tool, children: view()) {
  <Button command={command} aria-pressed={tools.tool == tool}>
    children()
    <span class="wide-only">{command.label}</span>
  </Button>
}

view Button(command: Command, children: view(), ...button) {
  <button
    class="ghost"
    aria-label={command.label}
    data-tip={command.label}
    data-tip-keys={command.keys.replace("mod", "ctrl/⌘").upper_ascii()}
    on.click={commands.run(command)}
    ...
  >
    children()
  </button>
}
