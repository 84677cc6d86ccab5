// The player's date, and the market that the title offers.
import locale
import router
import time { Date }
import ./rules/market { Market }
import ./rules/sharing { read_link }

pub var local_date = read_local_date()

// The link that the page was opened by, until it has been dealt with.
pub var link = read_link(router.query("market"))
pub live offered = Market { date: if @link is :to(date) { date } else { @local_date } }

pub fn refresh() {
  @local_date = read_local_date()

  // A link to today's market doesn't hold the title back at midnight.
  if @link == :to(@local_date) { @link = :absent }
}

fn read_local_date() -> Date {
  locale.local_date(Clock.now()) else panic("the browser doesn't know its own time zone")
}

// The address loses the link too, or a reload would bring it back.
pub fn drop_link() {
  @link = :absent
  router.replace("/")
}
