import ./actions { Action }
import ./game { Game }
import ./play { Playable, Trial, midnight_after, tick_at }
import ./sketch { far_end, gallery_mouth, short_gallery }

fn Trial.wages_for_day(edit self, day: Int) -> Int {
  @run_to(midnight_after(day))
  @game.accounts.yesterday.wages
}

test "a crew gets half pay for each whole day that it's called up on the surface" {
  var trial = Trial.new(short_gallery())
  trial.act(:mark(far_end + 1, :normal))
  trial.act(:call_up_all)
  expect trial.wages_for_day(1) == 900
  expect trial.wages_for_day(2) == 450
  trial.run_to(300)
  trial.act(:instruct(0, :free))
  trial.run_to(306)
  trial.act(:instruct(0, :called_up))
  expect trial.wages_for_day(3) == 675
}

test "half pay takes all of the day, from the stroke of midnight" {
  // It takes Pascoe's crew 15 ticks to come up.
  (crew, called_at, wages) = each((0, -15, 675), (0, -14, 900), (1, 0, 675), (1, 1, 900))
  var trial = Trial.new(Game { ..short_gallery(), tick: midnight_after(1) + called_at })
  trial.act(:instruct(crew, :called_up))
  expect trial.wages_for_day(2) == wages
}

test "a crew that's hired and called up gets half pay that day only if it's exactly 00:00" {
  (ticks_late, wages) = each((0, 225), (1, 450))
  var trial = Trial.new(Game { ..Game.new(1), crews: [], tick: midnight_after(1) + ticks_late })
  for action in [Action.hire, :call_up_all] { trial.act(action) }
  expect trial.wages_for_day(2) == wages
}

test "a crew that's paid off gets no wage for that day" {
  var trial = Trial.new(Game { ..Game.new(1), tick: tick_at(1, "23:50") })
  trial.act(:dismiss(none))
  expect trial.wages_for_day(1) == 450
}

test "a tick of freedom costs a day's half pay, but an order that's taken back at once doesn't" {
  (ticks_free, wages) = each((0, 450), (1, 900))
  var trial = Trial.new(Game { ..Game.new(1), tick: midnight_after(1) })
  trial.act(:call_up_all)
  trial.run_to(tick_at(2, "23:50"))
  trial.act(:free_all)
  trial.run_ticks(ticks_free)
  trial.act(:call_up_all)
  expect trial.wages_for_day(2) == wages
}

test "a crew that's called up but shut in gets full pay" {
  var start = Game { ..short_gallery(), tick: midnight_after(1) }
  start.mine.workings.collapse(gallery_mouth)
  var trial = Trial.new(start)
  trial.act(:mark(gallery_mouth, :unmarked))
  trial.act(:call_up_all)
  expect trial.wages_for_day(2) == 450 + 225
}
