// The school years. Each goes by its first calendar year, so 2027 is "2027–28".
import json { Json }

pub type FirstYear = Int where 2000 <= it <= 2100, "Enter a year from 2000 to 2100."

// `first` is the name that a planner gave, and `closes` counts the years that have closed since.
pub data Years { first: FirstYear? = none, closes: Size = 0 }

pub Years is Json  // Anyone may see all of it.

// The year of the open lottery, or none if it has no name.
pub fn Years.open(self) -> Int? { @first.map(first => first + @closes) }

// The closed years, with the latest first.
pub fn Years.closed(self) -> List<Int> {
  first = @first else return []
  List.filled_by(@closes, i => first + i).reversed()
}

pub fn year_text(year: Int) -> Text { "{year}–{((year + 1) % 100).zero_pad(2)}" }

expect year_text(2027) == "2027–28" and year_text(2008) == "2008–09"
expect year_text(2099) == "2099–00" and year_text(2100) == "2100–01"
