import ./geology { Geology }
import ./grid { cell_at }
import ./mine { Mine }
import ./sketch
import ./workings { Workings }

fn game_of(take tunnels: Workings) -> Game {
  mine = Mine { geology: Geology.uniform(:slate), workings: tunnels }
  Game { ..Game.new(1), mine, generated_power: 600 }
}

test "two fans that blow against each other aren't said to have no way round" {
  line = inspect(game_of(sketch.dig("v#v\n...")), cell_at(0, 1), :air)
  expect line.contains("air 100% fresh, fans opposed")
}
