// How far one "Running late" can push a trip back.

pub type Minutes = Int
  where 5 <= it <= 48 * 60, "Choose from 5 minutes to 48 hours, which is 2,880 minutes."

claim every count: Int { (Minutes.of(count) is not none) == (5m <= 1m * count <= 48h) }
