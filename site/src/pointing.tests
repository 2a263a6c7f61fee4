// Which piece of the stage a pointer gets, where several are close together.
import test_tabs { BrowserTab, css, open_blank_tab, wait }
import ./drawing { Spot, center_of, pull }
import ./outings { pick, shifts }
import ./ruler { FakeRuler, Ruler }

with test_tabs, Ruler = FakeRuler {}

fn open_laptop() -> BrowserTab {
  tab = open_blank_tab()
  tab.resize(1366, 768)
  tab.visit("/")
  tab.set_frame_rate(20)
  tab.click("Dogs tug")
  tab
}

fn shoot_up_and_settle(tab: BrowserTab) {
  tab.click("Shoot up")
  wait(20s)
}

fn leg_rivet(number: Int) -> Text { ".pins:last-child .pin:nth-child({number}) .head" }
fn leash_rivet(number: Int) -> Text { ".pins:not(:last-child) .pin:nth-child({number}) .head" }
fn picked(tab: BrowserTab) -> Text { tab.texts(css("li.picked .cell")).join(" ") }

// The cell that's picked by pointing at the middle of an element.
fn picked_at(tab: BrowserTab, selector: Str) -> Text {
  spot = center_of(tab, selector)
  tab.point_at(css(".scene"), spot.x, spot.y)
  picked(tab)
}

test "in a coil of fourteen cells, each rivet picks its own cell, and is the one that's dragged" {
  set_time_limit(120s)
  tab = open_laptop()
  tab.store(:local, "design", `{"legs":[5,5,5,5,5,5,5,5,5,5,5,5,5,5]}`)
  shoot_up_and_settle(tab)
  for number in 1..=14 { expect picked_at(tab, leg_rivet(number)) == "{number}" }
  pull(tab, leg_rivet(2), 15.0, down: 15.0)
  expect shifts(tab) == "+5% ".repeat(12) + "+8% +5%"
}

test "on errand 20's own answer, each rivet picks its own cell" {
  set_time_limit(120s)
  tab = open_laptop()
  pick(tab, 20)
  for _ in 0..4 { tab.click("Hint") }
  tab.click("Shoot up")
  wait(2s)
  for number in 1..=9 { expect picked_at(tab, leg_rivet(number)) == "{number}" }
}

test "beside Snake legs, each of Bean's rivets picks its own cell, and a drag leaves the legs" {
  set_time_limit(120s)
  tab = open_laptop()
  tab.click("Snake")
  tab.click("Bean")
  shoot_up_and_settle(tab)
  for number in 1..=8 { expect picked_at(tab, leash_rivet(number)) == "{number}" }
  pull(tab, leash_rivet(5), 21.0)
  tab.pointer_up()
  expect tab.is_visible("Rivets in Bean’s leash") and shifts(tab) == "0 0 0 0 −3% 0 0 +1%"
  tab.click("Legs")
  expect tab.texts(css(".shapes [aria-pressed=true]")) == ["Snake"]
}
