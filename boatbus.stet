// A simulated two-wire bus, on which senders settle priority bit by bit.

pub module

import ./core/frame

pub type Bit = frame.Bit
pub type Id = frame.Id
pub type DataSize = frame.DataSize
pub type Frame = frame.Frame
pub type TooLong = frame.TooLong
