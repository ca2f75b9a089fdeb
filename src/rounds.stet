// Keeps more junctions, round by round, until the reduction is within the user's limits.
import ./groups
import ./limits { Kept, Reason, Survey }
import ./network { Network }
import ./plan { Plan }
import ./protect

// Some junctions only remain until another is kept: a wide pipe's tip, a loop's middle, a ring's
// start and the ends of an island's last pipe. Their groups can then merge. A ring may become a
// loop, and an island may have a new last pipe, but after two rounds whatever remains will always
// remain. From then on a group can only split, so each is worked out to the end by itself.
const unsettled_rounds = 2

// Returns the junctions to keep, besides those that the network has marked.
pub fn junctions_to_keep(take network: Network, max_diameter: F64, survey: Survey) -> List<Kept> {
  var all_kept = List<Kept>(), round = 0
  loop {
    round += 1
    plan = Plan.find(network, max_diameter)
    kept = big_consumers(plan, survey)
      + groups.choose(network, plan, survey, to_the_end: round > unsettled_rounds)
    if kept.is_empty() { return all_kept }
    for each in kept { protect.keep_junction(edit network, each.junction) }
    all_kept.append(kept)
  }
}

fn big_consumers(plan: Plan, survey: Survey) -> List<Kept> {
  plan.steps()
    .filter(step => survey.is_big_consumer(step.junction))
    .map(step => Kept { junction: step.junction, reason: :demand })
}

// The summary's last line.
pub fn tally(kept: [Kept]) -> Text {
  counts = Reason.all.map(reason => "{kept.count(each => each.reason == reason)} for {reason.name}")
  "kept by limits: {counts.join(", ")}"
}
