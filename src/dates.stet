// Dates as they're written in a line. Within a year, the next night's is just the next in a table.
import time
import ./history { Day }

// Each is a month, a day and a comma, such as "01-31,", in the low bytes of a little-endian word.
const common_year = month_days_of("2001-01-01", 365)
const leap_year = month_days_of("2000-01-01", 366)

pub const month_day_size = 6

fn month_days_of(new_year: Str, count: Int) -> List<u64> {
  first = (time.Date.parse(new_year) else panic("it's a date")).day_number()
  List.filled_by(
    count,
    i => "{time.Date.from_day_number(first + i)},".bytes[5..].load_le64_padded(),
  )
}

// The days from one to the end of its year.
pub data RestOfYear {
  year: [u8; 5],  // such as "2027-"
  month_days: [u64],
}

pub fn rest_of_year(day: Day) -> RestOfYear {
  date = time.Date.from_day_number(day)
  year = date.year
  is_leap = year % 4 == 0 and (year % 100 != 0 or year % 400 == 0)
  month_days = if is_leap { leap_year[..] } else { common_year[..] }
  RestOfYear {
    year: [digit(year / 1000), digit(year / 100), digit(year / 10), digit(year), '-'],
    month_days: month_days[date.day_of_year() - 1..],
  }
}

fn digit(number: Int) -> u8 { '0' + u8(number % 10) }
