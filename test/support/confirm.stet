// The programs in test/ aren't tests, and so can't use `expect`.

pub fn confirm(holds: Bool) {
  if not holds { panic("the map gave a wrong answer") }
}
