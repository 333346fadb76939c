// The angle from straight up, clockwise.
fn bearing(pose: Pose) -> F32 { pose.up.x.atan2(-pose.up.y) }

fn every_nth(step: Int, count: Int) -> List<Book> { List.filled_by(count, k => k * step) }

test "a full fan stays in its garden, and no two of its books overlap" {
  poses = arrange(:wharf, every_nth(7, Branch.wharf.room))
  for k, pose in poses {
    expect circus(:wharf).distance_to(pose.at + pose.up * (pose.length / 2)) < -10
    expect poses[..k].all(other => (other.at - pose.at).length() > (other.width + pose.width) / 2)
  }
}

test "subjects run from left to right, in wedges" {
  books = every_nth(11, 200)
  poses = arrange(:wharf, books)
  for k in 0..200 {
    for earlier in 0..k {
      is_same = subject_of(title_of(books[earlier])) == subject_of(title_of(books[k]))
      expect is_same or bearing(poses[earlier]) < bearing(poses[k])
    }
  }
}

test "a fan closes as it empties, and spills out of its garden when it's far too full" {
  expect arrange(:wharf, []).is_empty()
  expect arrange(:wharf, every_nth(7, 70)).all(pose => bearing(pose).abs() < full_opening / 8)
  expect arrange(:wharf, every_nth(1, 800)).any(pose => circus(:wharf).distance_to(pose.at) > 0)
}
