// `pick` and `fix` name no step, so they answer the repair that the designer was last shown. This
// refuses them for as long as the pattern's repair may be a different one.
import ./protocol { Command, Request }
import ./reply { Refusal, Reply }

// Each connection has its own.
pub type RepairGuard { may_be_unseen: Bool }

pub fn RepairGuard.new() -> RepairGuard { RepairGuard { may_be_unseen: false } }

pub fn RepairGuard.check(self, command: Command) {
  if @may_be_unseen and command is :alter(:pick(_) | :fix(_)) {
    fail Refusal(
      "You haven't been shown a repair since the pattern was opened or its sizes changed. "
        + "Use status first."
    )
  }
}

// Takes note of a request that wasn't refused. `dialogue.run` claims that any other command which
// alters the repair also shows it.
pub fn RepairGuard.record(edit self, request: Request, reply: Reply) {
  match request {
    :new(_, _) => @may_be_unseen = false
    :open(_) => @may_be_unseen = true
    :command(_) if reply.status is :repair => @may_be_unseen = false
    :command(command) => if command.changes_sizes() { @may_be_unseen = true }
    :blank | :unknown(_) | :help | :strict | :quit | :erase(_) => {}
  }
}
