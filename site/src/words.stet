// What the page says about a journey.
import ./rules/crossing { Share, rest }
import ./rules/journey { Feeling, Journey }
import ./rules/market
import ./scene { Event, Scene }
import ./walk { Drops, Walk }

pub fn status(scene: Scene, is_playing_out: Bool) -> Text {
  if is_playing_out {
    return if scene.event is :leapt(_) { "They clasp your hand." } else { bargaining(scene) }
  }

  match scene.journey.standing() {
    :bargaining => bargaining(scene)
    :fallen =>
      "They landed, and you woke a camel. They can't see your path, so your gaps are yours to mind."
    :stranded => stranded(scene.journey, scene.event)
    :arrived => market.parting(scene.place)
  }
}

pub fn walk_status(walked: Walk, is_playing_out: Bool, has_just_caught_up: Bool) -> Text {
  told = status(walked.scene, is_playing_out)
  counted = "{gates(walked.gates)} counted."
  has_landed_at_gate = walked.scene.journey.standing() == :arrived and not is_playing_out
  match (walked.is_lit(), has_landed_at_gate) {
    (true, false) if has_just_caught_up and walked.scene.journey.standing() == :bargaining =>
      "This tab was behind on the walk, so it has caught up instead of making that move."
    (true, false) if walked.moves.is_empty() =>
      "A refusal burns a drop of oil, and a retry two. How many of the five fingers will you take?"
    (true, false) => told
    (true, true) => "{told} {counted}"
    (false, false) => "The lantern is out, with {counted} {told}"
    (false, true) =>
      "The lantern is out, with {counted} You find this one by touch, and the walk ends."
  }
}

fn gates(count: Int) -> Text { count.with_noun("gate", "gates") }

pub fn drops(oil: Drops) -> Text { oil.with_noun("drop", "drops") }

// A counteroffer is felt and not told, so this never gives its number.
fn bargaining(scene: Scene) -> Text {
  match scene.event {
    :started if scene.journey.tries > 1 => "Back at the start. The cloth remembers what you felt."
    :started => "How many of the five fingers will you take? They leap with the rest."
    :leapt(taken) => "Agreed. You took {taken}, and they took {rest(taken)}."
    :refused(_) => "They would fall, so they squeeze back. Each pulse is a finger for them, and yours is the rest of the five."
  }
}

fn stranded(journey: Journey, event: Event) -> Text {
  if journey.you() == journey.gate() {
    return "You took too much, and reached the gate without them."
  }

  if journey.them() == journey.gate() {
    return "You gave too much, and they reached the gate without you."
  }

  has_short_leap = journey.holds_you(journey.you() + 1) or journey.holds_you(journey.you() + 2)
  if event is :refused(3 | 4) and not has_short_leap {
    return "You need the long jump, and they ask for it too. Five fingers won't stretch so far."
  }

  "No split of five lands you both from here. An earlier leap has to go another way."
}

// All that the picture shows about one offer, for someone who can't see it.
pub fn outlook(journey: Journey, share: Share) -> Text {
  yours = if journey.holds_you(journey.you() + share) { "land" } else { "fall" }
  "You would {yours}. {their_outlook(journey.feeling_after(share))}"
}

table their_outlook(feeling: Feeling) -> Str {
  :unknown => "You haven't felt their landing."
  :footing => "They would land."
  :gap     => "They would fall."
}

pub fn places(journey: Journey) -> Text {
  "You are at step {journey.you()}, they are at step {journey.them()}, and the gate is at step {journey.gate()}."
}

pub fn reckoning(journey: Journey) -> Text {
  refusals = journey.refusals.with_noun("refusal", "refusals")
  "Both at the gate: {journey.you()} fingers each, {refusals}, {journey.tries.with_noun("try", "tries")}."
}

// What the list says beside a crossing.
pub fn progress(best: Int?, is_under_way: Bool) -> Text? {
  note(best.map(tries => "crossed in {tries.with_noun("try", "tries")}"), is_under_way)
}

pub fn walk_progress(best_gates: Int, is_under_way: Bool) -> Text? {
  note(if best_gates >= 1 { "best {gates(best_gates)}" } else { none }, is_under_way)
}

fn note(best: Text?, is_under_way: Bool) -> Text? {
  shown = best else return if is_under_way { "under way" } else { none }
  if is_under_way { "{shown} · under way" } else { shown }
}
