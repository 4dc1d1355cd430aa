// What people write in about. The hub supports a booking service for small guesthouses.
import ./hours { Minutes }

// One question and its answer, which takes a fluent agent `minutes` to look into and write.
pub data Exchange { question: Text, answer: Text, minutes: Minutes }

pub table Topic  | subject: Str {
  invoice        | "Copy of last month's invoice"
  locked_out     | "Locked out of my account"
  photos         | "Photos appear sideways"
  tax            | "Tourist tax is missing"
  refund         | "Guest wants a refund"
  emails         | "Guests get no confirmation"
  prices         | "Weekend prices are wrong"
  double_booking | "One room was booked twice"
  payout         | "Payout hasn't arrived"
  moving_in      | "Importing old bookings"
}

pub fn Topic.script(self) -> read List<Exchange> { scripts[Int(self)] }

const scripts: List<List<Exchange>> = Topic.all.map(write_script)

fn ask(question: Str, answer: Str, minutes: Minutes) -> Exchange {
  Exchange { question, answer, minutes }
}

fn write_script(topic: Topic) -> List<Exchange> {
  match topic {
    :invoice => [
      ask("My accountant needs December's invoice.", "It's attached, and under Billing too.", 10),
    ]
    :locked_out => [
      ask("My sign-in codes go to a phone I've lost.", "What was your last payout's amount?", 10),
      ask("It was 1,240.50, on the 3rd.", "That matches. Here's a link to add a new phone.", 14),
    ]
    :photos => [
      ask("All my new photos are on their side.", "Could you send me one of the originals?", 10),
      ask(
        "Here's the breakfast room.",
        "Your camera's rotation was ignored. All 14 are fixed.",
        20,
      ),
    ]
    :tax => [
      ask("Receipts don't show the tourist tax.", "Is yours per night or per guest?", 12),
      ask("Per guest, but children don't pay.", "I've added it. Up to what age is it waived?", 20),
      ask("Under thirteen.", "Done, and this month's receipts are reissued.", 14),
    ]
    :refund => [
      ask("A guest's flight was canceled. Can I refund her?", "Of course. Which booking?", 10),
      ask(
        "Number 88213, but just two of the nights.",
        "That comes to 176.00. Shall I send it?",
        18,
      ),
      ask("Yes, please.", "It's sent, and she'll have it within five days.", 12),
    ]
    :emails => [
      ask("Three guests say they got no email.", "Do you send from your own domain?", 16),
      ask("Yes, since last week.", "Then it needs these two DNS records.", 22),
      ask("I've added both. Is it working?", "It is. I've resent the ones that bounced.", 14),
    ]
    :prices => [
      ask("Saturdays are selling at the weekday price!", "In every room, or just some?", 12),
      ask("Only the two with balconies.", "An old promotion overrides them. May I end it?", 24),
      ask("Go ahead. What about those already sold?", "They stand, and we've waived our fee.", 16),
    ]
    :double_booking => [
      ask("Two couples have Room 4 on the 20th.", "Which other sites do you list it on?", 16),
      ask(
        "Just one. Here's its calendar link.",
        "That link has expired. Can you make a new one?",
        22,
      ),
      ask("Here it is.", "They're in sync again. Is another room free that night?", 18),
      ask("Room 6 is, and it's bigger.", "I've moved the later couple and told them.", 14),
    ]
    :payout => [
      ask("Monday's payout isn't in my account.", "Have your bank details changed lately?", 14),
      ask("My branch merged with another.", "The bank sent it back. Can I see a statement?", 24),
      ask("It's attached.", "The name is cut off. Could you scan the whole page?", 12),
      ask("Sorry! Here it is again.", "Verified, and the payout is on its way.", 20),
    ]
    :moving_in => [
      ask("Can you import five years of bookings?", "Gladly. Could you send an export?", 12),
      ask("Here's the spreadsheet.", "Are dates like 03/04 in March or in April?", 26),
      ask("April.", "Imported, all but nine rows with no room. Which are they?", 24),
      ask("Those are the garden cabin.", "Added. Do the totals match your books?", 16),
      ask("Last August is 90 short.", "That was a cash deposit. It's there now.", 18),
    ]
  }
}
