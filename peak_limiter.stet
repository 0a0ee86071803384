// Keeps a podcast's peaks under a ceiling. This file lists all that the package offers, and
// README.md says how to use it.

pub module

// A panic in the middle of a recording would lose it.
must not panic

import ./delivery
import ./limiter
import ./meter
import ./settings
import ./sliding_max

// The limiter for one channel's samples.
pub type Limiter = limiter.Limiter
pub type Settings = limiter.Settings

// The limiter for the true peak of a finished episode, and the meter that reads it.
pub type DeliveryLimiter = delivery.DeliveryLimiter
pub type DeliverySettings = delivery.DeliverySettings
pub type TruePeakMeter = meter.TruePeakMeter

// The maximum of the last few numbers in a stream.
pub type SlidingMax = sliding_max.SlidingMax

// The settings' ranges. To check a number, call `of`, as in `Ceiling.of(n)`.
pub type Ceiling = settings.Ceiling
pub type LookAhead = settings.LookAhead
pub type Release = settings.Release
pub type DeliveryCeiling = delivery.DeliveryCeiling
pub type DeliveryLookAhead = delivery.DeliveryLookAhead
pub type Channels = delivery.Channels

// This is only for proofs, which use it to say where a join is.
pub type Place = limiter.Place
