// What the child says.
import ./bike { ticks_per_second }
import ./calls { Call }
import ./child { clingy, timid }
import ./game { Event, Game }

// A child with this much confidence is ready to be let go.
const bold = 750

const startled_lines = ["Whoa!", "Uh-oh!", "Wobbly!", "Aaah!", "Eek!"]
const proud_lines = ["I did it!", "Did you see that?", "That was me!", "I fixed it!"]

// What the child calls out at an event.
pub fn cry_at(event: Event, state: Game) -> Str? {
  match event {
    :fell => in_turn(fallen_lines(state), state.falls - 1)
    :jolted if state.bike.roll.abs() > 220 => in_turn(startled_lines, state.solo.current)
    :recovered(lesson) if lesson.depth is not :slight => in_turn(proud_lines, state.recoveries)
    :praised => "You saw it!"
    :jolted | :recovered(_) | :steadied | :out_of_reach | :refused(_) => none
  }
}

fn fallen_lines(state: Game) -> [Str; 4] {
  // Robin asked for no holding in the last ride, which is over at its first fall.
  protest: Str = if state.phase is :over {
    "But I was doing it!"
  } else {
    "You said you'd hold on!"
  }

  [protest, "Ow! My knee!", "Stupid bike!", "Is it bleeding?"]
}

// A count chooses the line, so it takes none of the game's luck.
fn in_turn(lines: [Str], count: Int) -> Str { lines[count.floor_mod(lines.size)] }

pub table answer_to(call: Call) -> Str {
  :slower => "Okay, slowing down!"
  :faster => "Okay, speeding up!"
}

// What the child says into a silence.
pub fn chatter(state: Game) -> Str? {
  confidence = state.child.confidence
  is_long_solo = state.solo.current >= 8 * ticks_per_second
  match state.phase {
    :standing if confidence < timid => "Can we go home?"
    :standing => if state.bike.distance == 0 { "Promise you won't let go?" } else { "Again!" }
    :riding if state.child.reliance > clingy => "Never ever let go, okay?"
    :riding if confidence < timid => "Not so fast!"
    :riding if confidence >= bold and (is_long_solo or state.parent.is_holding) =>
      "You can let go now!"
    :riding if state.parent.is_holding => "Don't let go!"
    :riding => if is_long_solo {
      "You're really good at holding!"
    } else {
      "Are you still holding on?"
    }
    :last_ride => if is_long_solo { "Look at me! Look at me!" } else { "Are you watching?" }
    :over => if state.has_made_it() { "You can let go now." } else { "Same time tomorrow?" }
    :fallen(_) | :dusk => none
  }
}
