// What the shop paid for its advertising.
import time { Date }
import ./orders { Amount }

// A date alone isn't an instant, since it has to stay that date in any zone.
pub type When = on(Date) | at(Moment)

pub data Spend { when: When, channel: Text, amount: Amount }
