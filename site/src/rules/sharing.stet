// How a market is passed on to a friend: the result, and a link to its date.
import time { Date }
import ./day { Day }
import ./market { Market }
import ./orders { rosettes }
import ./records { score }

pub type Link = absent | unreadable | to(Date)

// `query` is what follows "?market=" in the page's address.
pub fn read_link(query: Str?) -> Link {
  claim (result == :absent) == (query is none)
  claim every date: Date {
    (result == :to(date))
      == (query is some(text) and Date.parse(text) == date and 2000 <= date.year <= 2099)
  }

  text = query else return :absent
  date = Date.parse(text) else return :unreadable
  if 2000 <= date.year <= 2099 { :to(date) } else { :unreadable }
}

// `page` is the page's address, without a query.
pub fn heading(day: Day, market: Market, is_practice: Bool, page: Str) -> Text {
  tally = "{rosettes(day).size} of 3 rosettes, {score(day)} eggs"
  mark = if is_practice { " (practice)" } else { "" }
  "Market Day {market.date}: {tally}{mark}\n{page}?market={market.date}"
}
