// Compares the times that Linux stamps on files with the checker's own clock.
import system { FileTime }

// Linux stamps files by a clock that can be two of its ticks behind.
pub const clock_lag = 20ms

// A change that's made after this time is stamped later than the result.
pub fn earliest(time: Moment) -> Moment { time - clock_lag }

// A stamp is none if it isn't known. Some disks round it down, by up to two seconds.
pub fn may_be_after(stamp: FileTime?, time: Moment) -> Bool {
  stamped = stamp else return true
  rounding = if stamped.subsecond_nanos == 0 { 2s } else { 0s }
  stamped > FileTime.of(time - rounding)
}
