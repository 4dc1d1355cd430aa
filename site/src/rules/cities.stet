// Where customers write from. The week is in January, when Lisbon is on UTC and no clocks change.
import ./hours { Days }

pub table Language | label: Str {
  english          | "English"
  portuguese       | "Portuguese"
  spanish          | "Spanish"
  german           | "German"
  arabic           | "Arabic"
  japanese         | "Japanese"
  indonesian       | "Indonesian"
}

// `offset` is how many minutes the city's clocks are ahead of Lisbon's.
pub table City  | label: Str      | offset: Int | language: Language | workdays: Days {
  san_francisco | "San Francisco" | -480        | :english           | :monday_to_friday
  mexico_city   | "Mexico City"   | -360        | :spanish           | :monday_to_friday
  sao_paulo     | "São Paulo"     | -180        | :portuguese        | :monday_to_friday
  berlin        | "Berlin"        | 60          | :german            | :monday_to_friday
  cairo         | "Cairo"         | 120         | :arabic            | :sunday_to_thursday
  mumbai        | "Mumbai"        | 330         | :english           | :monday_to_friday
  jakarta       | "Jakarta"       | 420         | :indonesian        | :monday_to_friday
  tokyo         | "Tokyo"         | 540         | :japanese          | :monday_to_friday
  sydney        | "Sydney"        | 660         | :english           | :monday_to_friday
}
