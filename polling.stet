// A master and its devices on a link that carries one exchange at a time.
//
// The package uses no ports. You pass in frames and clock readings, and it says what to send.

pub module

import ./device
import ./frame
import ./master
import ./notice
import ./schedule
import ./setup

pub type Address = frame.Address
pub type Point = frame.Point
pub type Task = frame.Task
pub type Answer = frame.Answer

pub type Device = device.Device
pub type EventsFull = device.EventsFull

pub type Master = master.Master
pub type Action = master.Action
pub type Notice = notice.Notice
pub type CommandId = notice.CommandId
pub type Outcome = notice.Outcome
pub type SubmitError = master.SubmitError
pub type ProbeError = master.ProbeError
pub type Status = schedule.Status

pub type Listing = setup.Listing
pub type Read = setup.Read
pub type Options = setup.Options
pub type Period = setup.Period
pub type Count = setup.Count
pub type SetupError = setup.SetupError
