// Keeps a second user off the device, since a sweep finds its place by counting the motor's steps.

import ../device { Device, Fault }

// Whether the device has been reserved, and hasn't been released since.
pub spec fn holds_device() -> Bool { Device.reserve returned true and Device.release never called }
