// A button that does what a shortcut does, and shows its key.
import ../state/actions { Action, commands }

pub view ActionButton(does: Action, children: view(), ...button) {
  live keys = commands.first_where(command => command.id == does).map(command => command.keys)

  <button aria-keyshortcuts={@keys} on.click={actions.run(does)} ...>children()</button>
}
