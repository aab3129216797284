// `follow` is the next leap of the way across, and `finish` is all that are left of it.
type Wish = offer(Share) | retry | go_on | follow | finish

// The rules for the oil, on a crossing's bare footing. It's only told whether the try is
// over.
data Model { oil: Int = 15, gates: Int = 0, leg: Leg = 1, you: Int = 0, them: Int = 0 }

fn offer_both(edit walked: Walk, edit model: Model, share: Share) {
  if walked.scene.journey.standing() != :bargaining { return }
  walked.offer(share)
  laid = drawn.crossing_from(walked.seed, model.leg)
  if not laid.theirs.has(model.them + 5 - share) {
    if model.oil > 0 { model.oil -= 1 }
    return
  }

  model.you += share
  model.them += 5 - share
  if model.you == laid.gate and model.them == laid.gate and model.oil > 0 {
    model.gates += 1
    model.oil = if model.oil > 12 { 15 } else { model.oil + 3 }
  }
}

test "the oil and the gates follow a plain model, and any crossing can still be made" (
  seed: Int,
  wishes: List<Wish>,
) {
  set_time_limit(120s)
  var walked = Walk(seed), model = Model {}
  for wish in wishes + [:retry, :finish] {
    laid = drawn.crossing_from(seed, model.leg)
    left = laid.route[min((model.you + model.them) / 5, laid.route.size)..]
    is_at_gate = model.you == laid.gate and model.them == laid.gate
    match wish {
      :offer(share) => offer_both(edit walked, edit model, share)
      :follow => if left.first() is some(share) { offer_both(edit walked, edit model, share) }
      :finish => for share in left { offer_both(edit walked, edit model, share) }
      :retry => {
        _ = walked.retry()
        if model.you > 0 and not is_at_gate {
          model = Model {
            ..model,
            you: 0,
            them: 0,
            oil: if model.oil > 2 { model.oil - 2 } else { 0 },
          }
        }
      }
      :go_on => {
        _ = walked.go_on()
        if is_at_gate and model.oil > 0 {
          model = Model { ..model, you: 0, them: 0, leg: model.leg + 1 }
        }
      }
    }

    (you, them) = (walked.scene.journey.you(), walked.scene.journey.them())
    expect model == Model { oil: walked.oil, gates: walked.gates, leg: walked.leg, you, them }
  }

  expect walked.is_at_gate()
}

fn offer_each(edit walked: Walk, offers: [Share]) {
  for share in offers {
    expect walked.scene.journey.standing() == :bargaining
    walked.offer(share)
  }
}

test "a retry burns the last drop, and the gate then counts nothing and ends the walk" {
  var walked = Walk(3)
  expect not walked.is_under_way()
  offer_each(edit walked, List.filled(14, Share(4)) + [2])
  expect walked.oil == 1
  expect walked.retry() and walked.oil == 0 and walked.is_under_way()
  offer_each(edit walked, [4, 2, 4, 3, 1])
  expect (walked.oil, walked.gates) == (0, 0) and walked.has_ended() and not walked.is_under_way()
  expect not walked.retry() and not walked.go_on()
}
