// A simulated two-wire bus, on which senders settle priority bit by bit.
//
// All times are counted in bits. At 250 kbit/s, a bit takes 4 microseconds.

pub module

must not panic
must terminate

import ./core/bus
import ./core/faults
import ./core/frame
import ./core/nodes
import ./core/outbox
import ./core/owners
import ./core/repeats
import ./core/schedule
import ./core/time

pub type Bus = bus.Bus
pub type Wire = bus.Wire
pub type Noise = bus.Noise
pub type Event = bus.Event
pub type EventKind = bus.EventKind
pub type BusError = bus.BusError
pub type OutOfTime = bus.OutOfTime
pub type IdTaken = owners.IdTaken
pub type NotOwner = owners.NotOwner
pub type StillQueued = owners.StillQueued

pub type DropReason = outbox.DropReason
pub type FrameKind = owners.FrameKind
pub type WrongKind = owners.WrongKind
pub type AlreadyRepeating = repeats.AlreadyRepeating
pub type NotRepeating = repeats.NotRepeating

pub type Frame = frame.Frame
pub type Bit = frame.Bit
pub type Id = frame.Id
pub type DataSize = frame.DataSize
pub type TooLong = frame.TooLong

pub type Node = nodes.Node
pub type NodeCount = nodes.NodeCount
pub type NodeSet = nodes.NodeSet
pub type Health = faults.Health
pub type Standing = faults.Standing

pub type Schedule = schedule.Schedule
pub type Message = schedule.Message
pub type ScheduleError = schedule.ScheduleError

pub type Time = time.Time
pub type BitTime = time.BitTime
pub type Period = time.Period
pub type Lifetime = time.Lifetime
