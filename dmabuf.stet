// Allocates buffers that several devices can all reach.

pub module

import ./spans

pub type Address = spans.Address
pub type Length = spans.Length
pub type Span = spans.Span
