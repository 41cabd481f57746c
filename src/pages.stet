// The pages that open over the cutaway. The clock waits while one is open.
import extra/term_ui as ui
import extra/tui { Style }
import ./accounts { dollars }
import ./actions
import ./app { App, Page }
import ./calendar
import ./crew
import ./crew_words
import ./filling
import ./game { Ending, Game }
import ./gauges { heading, run, tonnes, warning }
import ./grid
import ./posts
import ./routes
import ./workings { Kind }

pub fn show(edit app: App, page: Page) {
  framed(page, () => {
    match page {
      :story => story()
      :keys => keys()
      :report => report(app.game)
      :alarms => alarms(app.game)
      :ending => ending(app.game)
    }

    if page is :story | :keys
        and ui.is_pressed(:char('?'), help: if page is :story { "the keys" } else { "the guide" }) {
      app.page = if page is :story { :keys } else { :story }
    }

    if page is :ending and ui.is_pressed(:char('n'), help: "new campaign, in place of this one") {
      app.start_again()
    }

    if ui.is_pressed(:enter, help: "to the mine") or ui.is_pressed(:escape) { app.page = none }
    if ui.is_pressed(:char('q'), help: "quit") { ui.quit() }
    ui.key_help()
  })
}

// The longest alarm takes 78 columns, and a tick can raise 21. So that they all fit at 80x24, their
// page does without a dialog's sides.
fn framed(page: Page, contents: fn()) {
  if page is :alarms {
    ui.overlay(:center, width: :fixed(80), () => {
      ui.label(" {page.title}".pad_end(80), style: Style { ..warning, reverse: true })
      contents()
      ui.separator()
    })
  } else {
    ui.dialog(page.name, page.title, width: :at_most(78), contents)
  }
}

fn topic(title: Str, text: Str) { ui.styled_text([run("{title} ", heading), run(text)]) }

fn story() {
  ui.text(
    "Your aunt has left you one shaft, a shallow vein and her loan. Sell {game.copper_goal / 1000} t of copper and repay the bank in {game.last_day} days, and the mine is yours. For that you'll have to reach the Great Lode, 1,100 m down."
  )
  ui.label("")
  topic(
    "Start.",
    "Move to the ore ◆◆, press v to mark it and Space to run the clock. Then press t, and draw a second shaft from the surface to your tunnel.",
  )
  topic(
    "Air",
    "needs a way in, a way out and a fan to push it. It takes the easy route, so put a door in every crosscut but the deepest. Fans along one route add up, and only a strong flow cools the deep levels. Mine a vein from its far end, or air cuts through the hole.",
  )
  topic(
    "Water",
    "runs to the lowest place it can reach. A pump drains its own cell and 160 m of shaft below it. One higher up uses less power.",
  )
  topic(
    "Ore",
    "goes up by cart, and slowly unless the shaft has a hoist. A rope reaches 300 m. The longer the trip, the more carts you need.",
  )
  topic("Power", "goes to the fans first. Then you choose: pumps or hoists.")
  topic(
    "Crews",
    "leave when air is under 50%, heat is 36°C or water is 40%. Seven days overdrawn, and the bank takes everything.",
  )
  topic(
    "Orders.",
    "Tab chooses a crew. m posts it to the marks near the cursor, where two crews can share a face. z calls it up to the surface, where a whole day is on half pay, and w frees it. Safety comes before any order.",
  )
  ui.label("")
}

fn keys() {
  lines = [
    ("Arrows", "move, or with Shift or PgUp and PgDn move further"),
    ("Tab  Esc  a", "choose the next crew, choose none, or go to the latest trouble"),
    (
      "m",
      "post the chosen crew to the marks within {posts.reach * grid.meters_per_row} m of the cursor",
    ),
    ("z  Z", "call it up, or all crews. A whole day on top is on half pay"),
    ("w  W", "free it from its order, or all crews"),
    ("t  u  e", "put down or lift a pen: tunnel, urgent tunnel, erase marks"),
    ("v", "mark the whole vein under the cursor"),
    ("f", "fit a fan for {dollars(Kind.fan.price)}, or turn one"),
    (
      "d  p  h",
      "fit a door {dollars(Kind.door.price)}, a pump {dollars(Kind.pump.price)} or a hoist {dollars(Kind.hoist.price)}",
    ),
    ("Enter", "switch a machine on or off, or open or shut a door"),
    ("x", "clear a mark, or sell a fitting for half its price"),
    ("F", "fill in a tunnel or a roof fall for {dollars(filling.price)}"),
    (
      "c  C",
      "hire a crew for {dollars(actions.hiring_fee)} and {dollars(accounts.daily_wage)} a day, or pay one off",
    ),
    (
      "k  g",
      "buy a cart for {dollars(actions.cart_price)}, or {actions.generator_power} kW for {dollars(actions.generator_price)}, up to {actions.max_generated_power} kW",
    ),
    ("o", "choose who goes short of power: pumps, hoists or both"),
    ("b  l", "borrow or repay {dollars(accounts.loan_step)}"),
    ("1 to 5", "view the mine, its air, water, heat or ore traffic"),
    ("Space  + -", "pause or run the clock, and set its speed"),
    ("r", "report on the crews, the books and the news"),
    ("s  q", "save, or save and quit"),
  ]

  for (key, action) in lines { topic(key.pad_end(11), action) }
  ui.label("")
}

fn report(campaign: Game) {
  exits = routes.ways_out(campaign.mine)
  for index, each in campaign.crews_now() {
    answer = crew_words.answer(each, campaign.mine, exits).join(" ")
    topic("{index + 1} {each.name}", crew_words.order_note(each, exits) + answer)
  }

  ui.separator()

  (ore, water, day) = (campaign.ore, campaign.mine.water, campaign.accounts.yesterday)
  (in_tubs, on_carts) = (ore.tubs.sum(tub => tub.copper), ore.carts.sum(cart => cart.copper))
  topic(
    "Copper",
    "{ore.surveyed.with_commas()} kg surveyed = {ore.unmined.sum().with_commas()} in the rock + {in_tubs.with_commas()} in tubs + {on_carts.with_commas()} on carts + {ore.sold.with_commas()} sold",
  )
  topic(
    "Water",
    "{water.seeped.with_commas()} L came in = {water.levels.sum().with_commas()} standing + {water.pumped.with_commas()} pumped out",
  )
  topic(
    "Yesterday",
    "sales {dollars(day.sales)}, wages {dollars(day.wages)}, power {dollars(day.power)}, interest {dollars(day.interest)}, other costs {dollars(day.purchases)}",
  )
  ui.separator()

  for news in campaign.news.last_items(5).reversed() {
    topic("Day {calendar.day_of(news.tick)}", news.text)
  }
}

fn alarms(campaign: Game) {
  ui.scroll("alarms", height: :fit, () => {
    for news in campaign.latest_news() {
      if news.is_alarm { ui.text(news.text, style: warning) }
    }
  })
}

fn ending(campaign: Game) {
  outcome: Ending = campaign.ending else panic("this page opens only after an ending")
  ui.label("{outcome.headline}.", style: heading)
  ui.label("")
  ui.text(
    "By day {min(calendar.day_of(campaign.tick), game.last_day)} you had sold {tonnes(campaign.ore.sold)} t of copper. You leave off with {dollars(campaign.accounts.cash)}, and owe {dollars(campaign.accounts.debt)}."
  )

  exits = routes.ways_out(campaign.mine)
  (lost, shut_in) =
    (campaign.crews_lost, campaign.crews.count(each => not routes.has_way_out(exits, each.at)))
  if lost == 0 and shut_in == 0 { ui.text("Everyone who went down came up again.") }
  if shut_in > 0 {
    ui.text("There's still no way out for {shut_in.with_noun("crew", "crews")}.")
  }

  if lost > 0 {
    ui.text("The chapel has a plaque to the {lost.with_noun("crew", "crews")} that never came up.")
  }

  ui.label("")
}
