// What a crew is paid. A whole day on standby is on half pay.
import ./accounts { daily_wage }
import ./calendar { ticks_per_day }
import ./crew { Crew }
import ./grid { is_surface }

// Runs before the crew moves, so the tick in which it reaches the surface doesn't count.
pub fn count_standby(edit crew: Crew) {
  is_on_standby = crew.order is :called_up and is_surface(crew.at)
  crew.standby_ticks = if is_on_standby { crew.standby_ticks + 1 } else { 0 }
}

// For the day that has just ended.
pub fn due(crew: Crew) -> Size {
  if crew.standby_ticks >= ticks_per_day { daily_wage / 2 } else { daily_wage }
}
