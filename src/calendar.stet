// Decides which month or week a time belongs to.
import time { Date }
import zone { Zone }
import ./spending { When }

pub type Unit = month | week

pub data Calendar { unit: Unit, zone: Zone }

// Returns the first day of the period, by which it's known.
pub fn Calendar.period_of(self, when: When) -> Date {
  date = match when {
    :on(written) => written
    :at(moment) => date_at(moment, @zone)
  }

  match @unit {
    :month => date.with_day(1)
    :week => date.monday()
  }
}

// A few zones have put their clocks back from just after midnight. The day that had begun goes on,
// or else an event in a later period could come before an order in a closed one.
fn date_at(moment: Moment, clocks: Zone) -> Date {
  shown = clocks.to_local(moment).date
  if shown.plus_days(1) is some(next) and clocks.start_of_day(next) <= moment {
    next
  } else {
    shown
  }
}

pub fn Calendar.name_of(self, period: Date) -> Text {
  match @unit {
    :month => "{period.year_month()}"
    :week => "{period}"
  }
}
