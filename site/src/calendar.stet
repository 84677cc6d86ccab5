// The player's date, and the market that the title offers.
import locale
import time { Date }
import ./rules/market { Market }

pub var local_date = read_local_date()
pub live offered = Market { date: @local_date }

pub fn refresh() { @local_date = read_local_date() }

fn read_local_date() -> Date {
  locale.local_date(Clock.now()) else panic("the browser doesn't know its own time zone")
}
