// The growing season, which is five months of four weeks.

pub const last_week = 20

pub type Week = Int where 1 <= it <= last_week

pub table month(week: Week) -> Str {
  1..=4   => "May"
  5..=8   => "June"
  9..=12  => "July"
  13..=16 => "August"
  else    => "September"
}
