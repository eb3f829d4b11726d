// Holds the streaks of a bank that has sensors with a limit on repeats. Its lanes can be of either
// kind. A bank with no such sensor runs none of this.
part of bank

// The `max_repeats` of a lane that has no limit.
pub const unlimited = -1

pub type LimitWord = Int where it >= unlimited

// The fields of eight Streaks.
pub data StreakBlock {
  reading: [F64; lanes] = [0.0; lanes],
  length: [Int; lanes] = [0; lanes],
  max_repeats: [LimitWord; lanes] = [unlimited; lanes],
}

fn StreakBlock.of(streak: Streak) -> StreakBlock {
  StreakBlock {
    reading: [streak.reading; lanes],
    length: [streak.length; lanes],
    max_repeats: [streak.max_repeats; lanes],
  }
}

inline fn StreakBlock.has_limit(self, k: Lane) -> Bool { @max_repeats[k] != unlimited }

pub inline fn StreakBlock.get(self, k: Lane) -> Streak? {
  if not @has_limit(k) { return none }

  Streak { reading: @reading[k], length: @length[k], max_repeats: @max_repeats[k] }
}

fn StreakBlock.set(edit self, k: Lane, streak: Streak?) {
  claim identical(@get(k), streak)
  claim every j in 0..lanes { j == k or identical(@get(j), (old self).get(j)) }

  from = if streak is some(found) { StreakBlock.of(found) } else { StreakBlock {} }
  @reading[k] = from.reading[k]
  @length[k] = from.length[k]
  @max_repeats[k] = from.max_repeats[k]
}
