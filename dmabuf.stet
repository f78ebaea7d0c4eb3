// Allocates buffers that several devices can all reach.

pub module

import ./devices
import ./spans

pub type Address = spans.Address
pub type Length = spans.Length
pub type Span = spans.Span
pub type Device = devices.Device
pub type Limits = devices.Limits
pub type PieceCount = devices.PieceCount
pub type PowerOfTwo = devices.PowerOfTwo
pub type Users = devices.Users
