// The controls under the note.
import icons { Icon }
import uploads { FileButton }
import ./bench
import ./lay { Pattern }
import ./subjects { Subject }
import ./tools { Tool }
import ./world { Settings }

pub var settings = Settings {}

// An opened file moves the slider and the switch.
pub fn show_settings(shown: Settings) { @settings = shown }

pub view Controls() {
  <div class="controls" on.click={bench.dismiss_refusal()} on.input={bench.dismiss_refusal()}>
    <div class="segmented tools" role="group" aria-label="Tool">
      for tool in Tool.all {
        <button aria-pressed={@settings.tool == tool} on.click={@settings.tool = tool}>
          <ToolIcon tool={tool}/>
          {tool.label}
        </button>
      }
    </div>
    <label>
      "Brush" <input type="range" min="14" max="200" value={edit @settings.brush_radius}/>
    </label>
    <label>
      "Ink to spend" <input type="range" min="3" max="100" value={edit @settings.ink_percent}/>
    </label>
    <select
      aria-label="Subject"
      value={bench.latest.subject}
      on.change={bench.send(:choose_subject(value))}
    >
      for subject in Subject.all { <option value={subject.name}>{subject.label}</option> }
    </select>
    <select
      aria-label="Pattern"
      value={bench.latest.pattern}
      on.change={bench.send(:choose_pattern(value))}
    >
      for pattern in Pattern.all { <option value={pattern.name}>{pattern.label}</option> }
    </select>
    <label>
      <input type="checkbox" role="switch" checked={edit @settings.has_border}/>"Border"
    </label>
    <button class="ghost" disabled={not bench.latest.can_undo} on.click={bench.send(:undo)}>
      <Icon name={icons.undo_2}/>"Undo"
    </button>
    <button class="ghost" on.click={bench.send(:wipe)}><Icon name={icons.eraser}/>"Wipe"</button>
    <button class="ghost" on.click={bench.save()}><Icon name={icons.download}/>"Save"</button>
    <FileButton
      class="ghost"
      accept=".svg,image/svg+xml"
      multiple={false}
      on.files={bench.open(value)}
    >
      <Icon name={icons.folder_open}/>"Open"
    </FileButton>
  </div>
}

view ToolIcon(tool: Tool) {
  match tool {
    :engrave => <Icon name={icons.pen_tool}/>
    :raise => <Icon name={icons.mountain}/>
    :dent => <Icon name={icons.arrow_down_to_dot}/>
    :smooth => <Icon name={icons.hand}/>
    :darken => <Icon name={icons.brush}/>
    :lamp => <Icon name={icons.sun}/>
    :loupe => <Icon name={icons.search}/>
  }
}
