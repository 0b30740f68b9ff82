// Helps the scripts to stop with a complaint, since only a test can use `expect`.

pub fn check(is_right: Bool, complaint: Str) {
  if not is_right { panic("{complaint}") }
}
