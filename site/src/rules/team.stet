// The agents in Lisbon, and what they speak.
import ./cities { Language }
import ./hours { Days }

// An answer that goes through translation takes twice as long.
pub fn slowdown(is_translated: Bool) -> Int {
  if is_translated { 2 } else { 1 }
}

// Everyone speaks English as well as the language that's listed. A shift lasts `length` hours, and
// starts at the hour `usual_start` on the standard rota.
pub table Agent | label: Str | language: Language | usual_start: Int | length: Int | days: Days {
  haruka        | "Haruka"   | :japanese          | 6                | 8           | :monday_to_friday
  samira        | "Samira"   | :arabic            | 6                | 8           | :monday_to_friday
  jonas         | "Jonas"    | :german            | 8                | 8           | :monday_to_friday
  duarte        | "Duarte"   | :portuguese        | 11               | 8           | :monday_to_friday
  ines          | "Inês"     | :portuguese        | 14               | 8           | :monday_to_friday
  mateo         | "Mateo"    | :spanish           | 15               | 8           | :monday_to_friday
  tomas         | "Tomás"    | :portuguese        | 6                | 9           | :weekend
  lucia         | "Lucía"    | :spanish           | 14               | 9           | :weekend
}

// A shift has to end by midnight.
pub fn Agent.latest_start(self) -> Int { 24 - @length }

pub fn Agent.speaks(self, language: Language) -> Bool {
  language == :english or language == @language
}
