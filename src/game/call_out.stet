// Calling out "Slower!" or "Faster!", and why that can be refused.
part of game

// Why a call can be refused. If several reasons apply, the first is the one that's given.
pub type Refusal = out_of_earshot | no_breath | too_scared

pub fn Refusal.applies_in(self, state: Game) -> Bool {
  match self {
    :out_of_earshot => not state.parent.can_be_heard()
    :no_breath => not state.parent.has_breath_to_call()
    :too_scared => not state.child.dares_go_faster()
  }
}

// Fear only keeps the child from going faster.
fn Refusal.can_stop(self, call: Call) -> Bool { self is not :too_scared or call is :faster }

fn Game.call_out(edit self, call: Call) -> Event? {
  proved require @phase is :riding

  if @calls.would_ignore(call) { return none }
  refusal = Refusal.all.first_where(reason => reason.can_stop(call) and reason.applies_in(self))
  if refusal is some(reason) { return :refused(reason) }

  @parent.call_out()
  @calls.hear(call)
  none
}
