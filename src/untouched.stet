import ./syntax { Place }

// Code in the new version that's just as it was in the old one. Only this gets suggestions.
pub type Untouched { pub readonly was: Place, pub readonly now: Place }
  claim @now.code() == @was.code()

pub fn Untouched.of(take was: Place, take now: Place) -> Untouched? {
  if now.code() == was.code() { Untouched { was, now } } else { none }
}
