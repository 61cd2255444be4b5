// Why every studio is whole: a new one is, and `rules` has each edit keep it so.
part of studio

pub proof fn new_studio_is_whole() {
  claim Studio {}.is_whole()
  claim Studio {}.has_steps_within_shots() and Studio {}.has_one_mouth_per_pose()
}
