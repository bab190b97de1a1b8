// Short ways to write the values that tests need.
import ./contacts { Contact }

pub fn day(number: Int) -> Moment { Moment.epoch() + number * 24h }

pub fn click(channel: Str, at: Moment) -> Contact { Contact { at, kind: :click, channel } }

pub fn view(channel: Str, at: Moment) -> Contact { Contact { at, kind: :view, channel } }
