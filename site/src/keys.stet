// The keyboard's shortcuts.
import widgets/shortcuts { Command, Listener }
import ./bench

type Shortcut = pull | wiggle | let_out | even | bow | undo | redo

live commands: List<Command<Shortcut>> = [
  Command { id: Shortcut.pull, label: "Pull both ends", keys: "p" },
  Command { id: Shortcut.wiggle, label: "Wiggle the foot", keys: "w" },
  Command { id: Shortcut.let_out, label: "Let out a little", keys: "l" },
  Command { id: Shortcut.even, label: "Even the ends", keys: "e" },
  Command { id: Shortcut.bow, label: "Tie a bow", keys: "b" },
  Command { id: Shortcut.undo, label: "Undo", keys: "mod+z" },
  Command { id: Shortcut.redo, label: "Redo", keys: "mod+shift+z" },
]

var listener = Listener()

pub fn press(event: KeyEvent) {
  shortcut = @listener.press(event, @commands) else return

  // A key that's held down would fill the history with the same pull.
  if event.repeat and shortcut is not :undo | :redo { return }
  perform(shortcut)
}

fn perform(shortcut: Shortcut) {
  claim (shortcut is :undo | :redo) or bench.shoe.has_lengths_forces_and_locks_of(old bench.shoe)

  match shortcut {
    :pull => bench.pull_both_ends()
    :wiggle => bench.wiggle()
    :let_out => bench.let_out()
    :even => bench.even_the_ends()
    :bow => bench.tie(:bow)
    :undo => bench.undo()
    :redo => bench.redo()
  }
}

pub view KeyList() {
  <details class="wide-only">
    <summary>"Keyboard shortcuts"</summary>
    <shortcuts.Sheet commands={@commands}/>
  </details>
}
