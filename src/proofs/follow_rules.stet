// Why the rules for `follow` hints, which are about twins, cover every region that only moves.
part of follow_rules

pub proof fn hints_reach_the_list(
  view: Scene,
  hints: [Hint],
  kept: [Hint],
  suspects: [Suspect],
  filled: Frame,
) {
  require view.before.is_true(),
    view.here.is_true(),
    view.is_told_by(hints),
    lose_nothing(kept, hints, suspects, filled)
  claim view.reaches_the_list(kept, suspects, filled)

  regions.regions_differ(view.before.drawing, view.before.found)
  regions.regions_differ(view.here.drawing, view.here.found)
  twin_rules.moving_leaves_a_twin(view.before, view.here, view.reach)
  twin_rules.moving_leaves_a_twin(view.here, view.before, view.reach)
  twin_rules.moving_leaves_a_twin(view.here, view.after, view.reach)
}
