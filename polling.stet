// A master and its devices on a link that carries one exchange at a time.
//
// The package uses no ports. You pass in frames and clock readings, and it says what to send.

pub module

import ./device
import ./frame

pub type Address = frame.Address
pub type Point = frame.Point
pub type Task = frame.Task
pub type Answer = frame.Answer

pub type Device = device.Device
pub type EventsFull = device.EventsFull
