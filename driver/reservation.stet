// Keeps a second user off the device, since a sweep finds its place by counting the motor's steps.

import ../device { Device, Fault }

// Whether the device has been reserved, and hasn't been released since.
pub spec fn holds_device() -> Bool { Device.reserve returned true and Device.release never called }

// The device is released when this is dropped.
pub unique type Reservation {} cleanup Device.release()

pub fn Reservation.new() -> Reservation fails Fault {
  if not Device.reserve() { fail Fault.busy }
  Reservation {}
}

// Leaves the device reserved, for a scan that releases it when it's canceled.
pub fn Reservation.keep(take self) { @cancel_cleanup() }
