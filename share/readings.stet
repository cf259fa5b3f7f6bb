// What a lane's touchpad and watches read, and the time that they give.
import json { Json }
import ./times { Time }

pub table Device | title: Str {
  pad            | "Touchpad"
  watch_1        | "Watch 1"
  watch_2        | "Watch 2"
  watch_3        | "Watch 3"
}

// A lane that nobody swam in has none of these.
pub data Readings {
  pad: Time? = none,
  watch_1: Time? = none,
  watch_2: Time? = none,
  watch_3: Time? = none,
}

pub Readings is Json

// Timekeepers look into a touchpad that's further than this from the watches.
const tolerance = 30

pub fn Readings.of(self, device: Device) -> Time? {
  match device {
    :pad => @pad
    :watch_1 => @watch_1
    :watch_2 => @watch_2
    :watch_3 => @watch_3
  }
}

pub fn Readings.time(self) -> Time? {
  claim result == if @pad is none { @backup() } else { @pad }

  @pad else return @backup()
}

// The time that the watches agree on.
pub fn Readings.backup(self) -> Time? {
  claim match (@watch_1, @watch_2, @watch_3) {
    (some(a), some(b), some(c)) => result is some(it) and it == max(min(a, b), min(max(a, b), c))
    (some(a), some(b), none) | (some(a), none, some(b)) | (none, some(a), some(b)) =>
      result is some(it) and it == (a + b) / 2
    (only, none, none) | (none, only, none) | (none, none, only) => result == only
  }

  match [@watch_1, @watch_2, @watch_3].filter_map(watch => watch).sorted() {
    [only] => only
    [faster, slower] => (faster + slower) / 2
    [_, middle, _] => middle
    else => none
  }
}

pub fn Readings.is_doubtful(self) -> Bool {
  @pad is some(pad) and @backup() is some(backup) and (pad - backup).abs() > tolerance
}

// Whether every reading in `earlier` is still here, as it was.
pub fn Readings.keeps(self, earlier: Readings) -> Bool {
  claim result == every device: Device {
    earlier.of(device) is none or @of(device) == earlier.of(device)
  }

  (earlier.pad is none or @pad == earlier.pad)
    and (earlier.watch_1 is none or @watch_1 == earlier.watch_1)
    and (earlier.watch_2 is none or @watch_2 == earlier.watch_2)
    and (earlier.watch_3 is none or @watch_3 == earlier.watch_3)
}

// Takes from `late` only the readings that are missing here.
pub fn Readings.filled_from(self, late: Readings) -> Readings {
  claim every device: Device {
    result.of(device) == if @of(device) is none { late.of(device) } else { @of(device) }
  }

  Readings {
    pad: first_of(@pad, late.pad),
    watch_1: first_of(@watch_1, late.watch_1),
    watch_2: first_of(@watch_2, late.watch_2),
    watch_3: first_of(@watch_3, late.watch_3),
  }
}

fn first_of(first: Time?, second: Time?) -> Time? { first else return second }
