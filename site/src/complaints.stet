// Why the latest edit to a sky changed nothing. It isn't a toast, since those cover the stars.
pub var reason: Text? = none

pub action show(why: Text) {
  restart if running

  @reason = why
  await sleep(6s)
  @reason = none
}

pub fn clear() { @reason = none }
