// Why moves can be walked back, and why a town has only so many poses.
part of moves

// A move that has been made can be walked back, unless that would be backing into the festival.
pub proof fn moves_can_be_reversed(town: Town, pose: Pose) {
  require pose.fits(town), not pose.has_hind_on_festival(town)

  claim if pose.after(town, :forward) is some(next) { next.after(town, :back) == pose }
  claim if pose.after(town, :back) is some(next) { next.after(town, :forward) == pose }
  claim if pose.after(town, :left) is some(next) { next.after(town, :right) == pose }
  claim if pose.after(town, :right) is some(next) { next.after(town, :left) == pose }
}

// The poses in a town are numbered, so that a search that repeats none of them can be shown to end.
pub spec fn pose_count(town: Town) -> Int { 4 * (town.rows.size * widest(town.rows)) }

pub spec fn pose_number(town: Town, pose: Pose) -> Int {
  claim if pose.fits(town) { 0 <= result < pose_count(town) }

  4 * (pose.y * widest(town.rows) + pose.x) + Int(pose.facing)
}

pub proof fn poses_have_their_own_numbers(town: Town, one: Pose, other: Pose) {
  require one.fits(town), other.fits(town)
  claim if pose_number(town, one) == pose_number(town, other) { one == other }
}
