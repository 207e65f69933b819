// What a coordinator sets for the whole carpool.
import time { Date }
import tzdata

pub type PoolName = Text
  where not it.is_blank() and it.char_count() <= 40, "Enter a name of up to 40 characters."

pub data Settings {
  name: PoolName = "Whose Turn to Drive",
  time_zone: Text = "UTC",
  has_weekends: Bool = false,
}

pub fn Settings.has_known_zone(self) -> Bool { tzdata.load(@time_zone) is not none }

pub fn Settings.date_at(self, now: Moment) -> Date {
  zone = tzdata.load(@time_zone) else panic("only a known time zone is saved")
  zone.to_local(now).date
}
