// The viewer's tools and the speed of time, with a button and a key for each.
import icons { Icon }
import widgets/shortcuts { Command }
import ../rules/species { Species }
import ./session { Tool }

pub table Speed | factor: Int {
  paused        | 0
  normal        | 1
  fast          | 4
}

pub type Choice = tool(Tool) | speed(Speed)

pub var tool = Tool.plant(:violet)
pub var speed = Speed.normal

var listener = shortcuts.Listener()

pub const commands: List<Command<Choice>> = [
  Command { id: :tool(:plant(:lime)), label: "Plant lime", keys: "1" },
  Command { id: :tool(:plant(:amber)), label: "Plant amber", keys: "2" },
  Command { id: :tool(:plant(:rose)), label: "Plant rose", keys: "3" },
  Command { id: :tool(:plant(:violet)), label: "Plant violet", keys: "4" },
  Command { id: :tool(:plant(:azure)), label: "Plant azure", keys: "5" },
  Command { id: :tool(:spoil), label: "Spoil or cure", keys: "s" },
  Command { id: :tool(:stone), label: "Put down a stone", keys: "o" },
  Command { id: :tool(:clear), label: "Clear away", keys: "x" },
  Command { id: :tool(:follow), label: "Follow an ant", keys: "a" },
  Command { id: :tool(:inspect), label: "Inspect", keys: "i" },
  Command { id: :speed(:paused), label: "Pause", keys: "p" },
  Command { id: :speed(:fast), label: "Fast forward", keys: "f" },
]

// Choosing the speed that's already chosen goes back to normal.
fn choose(choice: Choice) {
  match choice {
    :tool(chosen) => @tool = chosen
    :speed(chosen) => @speed = if @speed == chosen { :normal } else { chosen }
  }
}

pub fn press_key(event: KeyEvent) {
  if @listener.press(event, commands) is some(choice) and not event.repeat { choose(choice) }
}

pub view Toolbar() {
  <div class="toolbar" role="group" aria-label="Tools">
    <div>
      for species in Species.all {
        <Button choice={:tool(:plant(species))} class="seed {species.name}">
          <Icon name={icons.leaf}/>
        </Button>
      }
    </div>
    <div>
      <Button choice={:tool(:spoil)}><Icon name={icons.skull}/></Button>
      <Button choice={:tool(:stone)}><Icon name={icons.mountain}/></Button>
      <Button choice={:tool(:clear)}><Icon name={icons.shovel}/></Button>
      <Button choice={:tool(:follow)}><Icon name={icons.search}/></Button>
      <Button choice={:tool(:inspect)}><Icon name={icons.microscope}/></Button>
    </div>
    <div>
      <Button choice={:speed(:paused)}><Icon name={icons.pause}/></Button>
      <Button choice={:speed(:fast)}><Icon name={icons.fast_forward}/></Button>
    </div>
  </div>
}

view Button(choice: Choice, children: view(), ...button) {
  command = commands.first_where(it => it.id == choice) else return
  <button
    ...
    aria-label={command.label}
    aria-pressed={choice == :tool(@tool) or choice == :speed(@speed)}
    data-tip={command.label}
    data-tip-keys={command.keys}
    on.click={choose(choice)}
  >
    children()
  </button>
}
