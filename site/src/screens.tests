// How tests find a ticket on the page.
import test_tabs { BrowserTab, css }
import ./rules/team { Agent }

// The customers in the queue, from the top.
pub fn queued_names(tab: BrowserTab) -> List<Text> {
  tab.texts(css(".who")).map(text => Text(text.cut(',').0))
}

// A customer's place in the queue, counting from 1, and the marks on their row.
pub fn row_of(tab: BrowserTab, name: Str) -> (Int, List<Text>) {
  place = (queued_names(tab).find(name) else panic("{name} isn't waiting")) + 1
  (place, tab.texts(css(".ticket:nth-child({place}) .badge")))
}

// Opens the sheet of a customer who's in the queue.
pub fn open_sheet(tab: BrowserTab, name: Str) {
  tab.click(css(".ticket:nth-child({row_of(tab, name).0}) .subject"))
}

// Opens the sheet of the draft that a weekday's agent is writing.
pub fn open_desk(tab: BrowserTab, writer: Agent) {
  tab.click(css(".desk:nth-child({Int(writer) + 1}) .doing"))
}

// Goes to All tickets, and searches it.
pub fn search_tickets(tab: BrowserTab, words: Str) {
  tab.click(css("[role=tab]", text: "All tickets"))
  tab.type(css("input[type=search]"), words)
  tab.press("enter")
}
