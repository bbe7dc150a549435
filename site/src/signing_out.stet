// Choosing "Sign out" erases the person's unfinished work from the device, and nothing else does.
// Stet's `erase_unsent_at_sign_out` won't do, since it also erases that when a sign-in expires.
import calls

// The screen that sets a forgotten password ends the sign-in too, and has to keep the work.
var is_chosen = false

pub fn sign_out() {
  @is_chosen = true
  erase_unfinished_work()
  Server.sign_out("/")
}

// A sign-out waits for the saves that are on their way, and one that fails stores its draft again.
task erase_after_saves {
  await calls.at_sign_out(() => if @is_chosen { erase_unfinished_work() })
}

// `drafts.discard` would leave a draft that's being sent.
fn erase_unfinished_work() {
  for key in Storage.keys(:unsent) { _ = Storage.set(:unsent, key, none) }
}
