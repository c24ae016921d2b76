// The keyboard's shortcuts, and the dialog that explains them and the trap.
import widgets/dialog
import widgets/shortcuts { Command }
import ../session { Move }

type Action = make(Move) | demonstrate | slow | steady | help

const jar_keys: [shortcuts.Keys; _] = ["1", "2", "3", "4", "5"]

var is_open = false
var listener = shortcuts.Listener()

live kinds = session.bench.sample.shelf()

live jar_commands = List.filled_by(@kinds.size, i => Command {
  id: Action.make(:fill_jar(@kinds[i])),
  label: "Fill the {@kinds[i].label} jar",
  keys: jar_keys[i],
})

live all_commands = @jar_commands + [
  Command { id: Action.make(:toggle_pouring), label: "Pour, or stop", keys: "p" },
  Command { id: Action.make(:shake_poles), label: "Shake the poles", keys: "s" },
  Command { id: Action.make(:toggle_scan), label: "Scan, or stop", keys: "c" },
  Command { id: Action.demonstrate, label: "Show me", keys: "d" },
  Command { id: Action.slow, label: "Slow motion", keys: "z" },
  Command { id: Action.steady, label: "Steady view", keys: "v" },
  Command { id: Action.help, label: "This page", keys: "?" },
]

live commands = @all_commands.filter(
  command => command.id != :demonstrate or not session.bench.sample.is_unknown()
)

pub fn open() { @is_open = true }

pub fn press(key: KeyEvent) {
  chosen = @listener.press(key, @commands) else return
  if key.repeat { return }
  match chosen {
    :make(move) => session.make(move)
    :demonstrate => session.toggle_demonstration()
    :slow => session.toggle_slow()
    :steady => session.toggle_steady()
    :help => open()
  }
}

pub view Help() {
  if @is_open {
    <dialog.Dialog class="help" aria-label="How the trap works" on.close={@is_open = false}>
      <h2 tabindex="-1" autofocus>"How the trap works"</h2>
      <Explanation/>
      <shortcuts.Sheet commands={@commands}/>
      <button class="primary" type="button" on.click={@is_open = false}>"Back to the bench"</button>
    </dialog.Dialog>
  }
}

view Explanation() {
  <p>
    "The poles squeeze the specks one way and stretch them the other, and then swap before they "
    "can escape. A speck that's too light for its charge " <b>"swings out"</b> ", farther with "
    "each beat. One that's too heavy barely feels the beat, and " <b>"drifts out"</b> "."
  </p>
  <p>
    "Each color on the chart covers the rhythms that hold a lone speck of that kind. Where its "
    "stripes fade the hold is loose, and a crowd can spill. It can also spill near an edge. "
    "Just outside an edge, the kinds that are held can shelter another. The legend counts each "
    "kind's specks in the trap, unless that would give away an unknown, and highlights the strays "
    "that should leave but haven't yet."
  </p>
  <p>
    "Hold one kind, fill its jar, and shake the rest off the poles for another turn. You can also "
    "press on the trap, to stir it with a charged wand. With a keyboard, Tab to the chart or the "
    "trap and use the arrow keys. Escape lifts the wand."
  </p>
  <p>
    "A " <b>"scan"</b> " slows the beat until every speck has swung out, the lightest for its "
    "charge first. The beat at which each one hits tells its mass ÷ charge, so each kind makes a "
    "peak in the spectrum. The jars' labels say which kind that is. An " <b>"unknown"</b> " shows "
    "its colors only in the jars, so scan it first."
  </p>
}
