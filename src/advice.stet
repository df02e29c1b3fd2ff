// The line of advice under the picture.
import ./game { Game, Refusal }
import ./news { News, Topic }
import ./parent { Parent, full_breath }
import ./skills { Situation }
import ./verdict

pub type Tone = plain | good | warning
pub data Advice { text: Text, tone: Tone = :plain }

pub fn choose(latest: News, state: Game) -> Advice {
  if latest.showing(state) is some(topic) { about(topic, state.parent) } else { standing(state) }
}

fn about(topic: Topic, you: Parent) -> Advice {
  match topic {
    :save(lesson) => Advice { text: "Robin saved {describe(lesson)}!", tone: :good }
    :touched_wobble => Advice { text: "You touched the seat, so Robin didn't learn from that one." }
    :failed_grab => Advice { text: "You can't reach! {how_to_catch_up(you)}", tone: :warning }
    :refusal(reason) => Advice { text: explain(reason), tone: :warning }
  }
}

fn describe(situation: Situation) -> Text {
  "a {situation.depth} {situation.side} lean at a {situation.tempo} speed"
}

pub table explain(reason: Refusal) -> Str {
  :out_of_earshot => "Robin can't hear you from here."
  :no_breath      => "You haven't the breath to call."
  :too_scared     => "Robin is too scared to go faster."
}

const out_of_breath = "You're out of breath, and can only walk."

fn how_to_catch_up(you: Parent) -> Str {
  if you.is_winded { return out_of_breath }
  if you.pace is :sprint { "Keep running." } else { "Press ↑ to run faster." }
}

// Advice for when nothing has just happened.
fn standing(state: Game) -> Advice {
  match state.phase {
    :standing if state.parent.breath < full_breath => Advice {
      text: "You're getting your breath back. Press Space to push off.",
    }
    :standing => Advice { text: "Press Space to take the seat and push off." }
    :riding => riding_advice(state)
    :fallen(_) => Advice {
      text: "A fall, and Robin's confidence has taken a knock.",
      tone: :warning,
    }
    :last_ride => Advice { text: "Hands in your pockets. It's all up to Robin now." }
    :dusk => Advice { text: "" }
    :over => Advice {
      text: verdict.words(state),
      tone: if state.has_made_it() { :good } else { :warning },
    }
  }
}

fn riding_advice(state: Game) -> Advice {
  if state.parent.is_winded {
    Advice { text: out_of_breath, tone: :warning }
  } else if state.parent.is_holding and state.child.is_settling_on_hand() {
    Advice { text: "Robin is learning to lean on you. Press X to let go.", tone: :warning }
  } else if state.parent.is_holding {
    Advice { text: "You have the seat. Press X to let go." }
  } else if not state.parent.can_reach() {
    Advice { text: "Robin is out of reach. {how_to_catch_up(state.parent)}", tone: :warning }
  } else if state.wobble.was_helped() {
    Advice { text: "A wobble! You touched it, so it won't teach. Space grabs the seat." }
  } else if state.wobble.is_under_way() {
    Advice { text: "A wobble! Can Robin save it? Space grabs the seat." }
  } else {
    Advice { text: "Robin is riding. Stay close." }
  }
}
