// Rules about a lamp in any state. These functions are here for their claims, and nothing calls
// them.
part of lamp

// Whatever a lamp has been through, once its fade has ended it has the drive levels that a direct
// command for the same setting gives it.
pub fn ends_as_direct_command(faded: Lamp) -> Bool {
  require faded.fade.remaining_ms() == 0
  claim result

  var commanded = copy faded
  commanded.request(faded.requested().as_change(), 0)
  commanded.light().drive == faded.light().drive
}

// Whatever state a lamp is in, someone at the wall gets light from it by switching it off and on
// twice.
pub fn two_flicks_give_light(found: Lamp, first_ms: Size, second_ms: Size) -> Bool {
  require first_ms <= second_ms <= first_ms + 5000
  claim result

  var flicked = copy found
  flicked.switch_power(false, first_ms)
  flicked.switch_power(true, first_ms)
  flicked.advance_fade(second_ms - first_ms)
  flicked.switch_power(false, second_ms)
  flicked.switch_power(true, second_ms)
  flicked.light().drive != drive.dark
}
