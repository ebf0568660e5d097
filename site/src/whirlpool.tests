import test_tabs { BrowserTab, css, open_tab }
import ./fixtures { AnyParty, plain_winner }
import ./geometry { Point }
import ./party { Party }
import ./samples { Sample }
import ./setups { open_with }

with test_tabs

// The numbers in a path or a transform.
fn numbers_in(tab: BrowserTab, target: Str, attribute: Str) -> List<F64> {
  var text = tab.attribute(target, attribute) else panic("there's no {attribute}")
  for mark in ["M", "L", "Z", "(", ")", ",", "px"] { text = text.replace(mark, " ") }
  text = text.replace("-", " -").replace("e -", "e-")
  text.words().list().filter_map(word => word.to_float())
}

fn expect_arrow_points_at_loser(tab: BrowserTab, winner: Str, loser: Str) {
  [plate_x, plate_y] = numbers_in(tab, "Pick {loser}", "style") else panic("a plate has a place")
  plate = Point { x: plate_x, y: plate_y }
  head = css(".current[aria-label^='{winner} beats {loser} '] .head")
  [x, y, turn] = numbers_in(tab, head, "transform") else panic("a head is moved and turned")
  distances = numbers_in(tab, head, "d").chunks(2).map(corner => {
    (reach, angle) = (corner[0].hypot(corner[1]), corner[1].atan2(corner[0]).to_degrees())
    Point { x, y }.moved(reach, angle + turn).distance_to(plate)
  })

  [tip, barb, _, other_barb] = distances else panic("a head has a tip, two barbs and a notch")
  expect tip < barb and tip < other_barb

  // It's aimed at the plate's middle, and stops just short of its rim, whose radius is 45.
  expect (barb - other_barb).abs() < 0.1 and 45.0 < tip < 60.0
}

fn expect_arrows_point_at_losers(tab: BrowserTab, party: Party) {
  for i, dinner in party.menu {
    for rival in party.menu[..i] {
      winner = plain_winner(party, [dinner, rival])
      expect_arrow_points_at_loser(tab, winner, if winner == dinner { rival } else { dinner })
    }
  }
}

test "each of Friday's arrows has its tip nearer to the loser's plate than its barbs are" {
  expect_arrows_point_at_losers(open_tab("/"), Sample.friday.party())
}

test "so does every arrow in a pool of any size, tied or not" {
  set_time_limit(120s)
  party = AnyParty { dinner_count: each(2..=7), friend_count: 4, seed: 1 }.build()
  expect_arrows_point_at_losers(open_with(party), party)
}
