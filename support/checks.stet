// Stands in for `expect` in the scripts and their helpers, which aren't tests and can't use it.

pub fn check(holds: Bool, rule: Str) {
  if not holds { panic("it should be that {rule}") }
}
