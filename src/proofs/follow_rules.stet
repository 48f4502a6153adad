// Why the rules for `follow` hints, which are about twins, cover every region that only moves.
part of follow_rules

pub proof fn hints_reach_the_list(
  view: Scene,
  followed: [FollowHint],
  kept: [FollowHint],
  in_place: [InPlaceHint],
  filled: Frame,
) {
  require view.before.is_true(),
    view.here.is_true(),
    view.is_told_by(followed),
    lose_nothing(kept, followed, in_place, filled)
  claim view.reaches_the_list(kept, in_place, filled)

  regions.regions_differ(view.before.drawing, view.before.found)
  regions.regions_differ(view.here.drawing, view.here.found)
  twin_rules.moving_leaves_a_twin(view.before, view.here, view.reach)
  twin_rules.moving_leaves_a_twin(view.here, view.before, view.reach)
  twin_rules.moving_leaves_a_twin(view.here, view.after, view.reach)
}
