// whichtools runs a script behind recording stand-ins, and holds its tools to an inventory.
import cli
import io
import ./approving
import ./inventory

// Lists the tools that a script calls, and holds them to an approved inventory.
type Action =
  | approve(tools: ToolNames, InventoryOption)  // save a copy of each tool, and approve it
  | revoke(tools: ToolNames, InventoryOption)   // withdraw approvals
  | check(InventoryOption)                      // compare each approved tool with its saved copy

type ToolName = Text where not it.is_empty() and not it.has('/'), "has to be a name, and not a path"
type ToolNames = List<ToolName> where it.size > 0

data InventoryOption {
  inventory: cli.File,  // the inventory's folder
}

Action is cli.Cli
InventoryOption is cli.Cli { inventory as "-i --inventory FOLDER" }

fn perform(action: Action) -> u8 {
  match action {
    :approve(tools, options) => approving.approve(options.inventory.path(), tools)
    :revoke(tools, options) => inventory.revoke(options.inventory.path(), tools)
    :check(options) => if not approving.check(options.inventory.path()) { return 1 }
  }

  0
}

fn main() -> u8 {
  action = cli.read<Action>("whichtools") catch e { return cli.report(e) }
  perform(action) catch e { io.report(2, "whichtools: {e}") }
}
