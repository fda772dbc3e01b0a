// Which challenge an address opens.
import test_tabs { css, wait }
import ../helpers/any_game { link_notice, notices, open_game, title }
import ../helpers/seniors_77
import ../rules/challenge { Challenge, ChallengeId }

with test_tabs

test "a link opens its own challenge, and can be copied" {
  tab = open_game(address: "/?challenge=4821&class=finalists")
  expect title(tab) == "Finalists, no. 4821" and tab.is_visible("4 of 4 left")
  braid = Challenge(ChallengeId { number: 4821, level: :finalists }).braid(0)
  expect tab.texts(css(".here"))[0] == "{200 + braid.crossings[2].tension} g"
  expect tab.is_checked(braid.setting.label())
  tab.click("Copy link")
  expect tab.copied() is some(link)
    and link.starts_with("http")
    and link.ends_with("/?challenge=4821&class=finalists")
}

test "an address that names no challenge leads to the first" {
  query =
    each("", "?challenge=0&class=seniors", "?challenge=x&class=seniors", "?challenge=5&class=cats")
  tab = open_game(address: "/{query}")
  expect title(tab) == "Beginners, no. 1" and tab.address() == "/?challenge=1&class=beginners"
}

test "a damaged link opens the last game, and says so for as long as it takes" {
  query = each(
    "?challenge=4821&class=finalists.",
    "?challenge=4821",
    "?class=finalists",
    "?challenge=100000&class=seniors",
  )

  tab = open_game(address: seniors_77.address)
  tab.click("Ask Noor")
  tab.visit("/{query}")
  wait(30s)
  expect title(tab) == "Seniors, no. 77" and tab.is_visible("4 of 5 left")
  expect notices(tab) == [link_notice("Seniors, no. 77")]
  for address in ["/", "/?from=mail"] {
    tab.visit(address)
    expect title(tab) == "Seniors, no. 77" and tab.is_visible("4 of 5 left")
    expect notices(tab).is_empty()
  }
}

test "an address opens its challenge, or says that it names none, unless it asks for none" {
  set_time_limit(3m)
  tab = open_game()
  for number in ["", "challenge", "challenge=", "challenge=0", "challenge=%E9", "challenge=99999"] {
    for level in ["", "class", "class=Seniors", "class=seniors"] {
      tab.visit("/?{number}&from=mail&{level}")
      if number == "challenge=99999" and level == "class=seniors" {
        expect title(tab) == "Seniors, no. 99999" and notices(tab).is_empty()
      } else {
        expect title(tab) == "Beginners, no. 1"
        expect notices(tab) == if number + level == "" { [] } else { [link_notice(title(tab))] }
      }
    }
  }
}

test "a link's notice outlasts moves, and ends when it's dismissed or another challenge opens" {
  ending = each("Dismiss", "Play this one", "New challenge")
  tab = open_game(address: "/?challenge=4821")
  tab.click("Ask Noor")
  tab.press("right")
  expect notices(tab) == [link_notice("Beginners, no. 1")]
  tab.click(ending)
  if ending == "New challenge" {
    tab.click("Seniors")
    wait(1s)
    expect notices(tab).is_empty()
    tab.back()
  }

  wait(1s)
  expect title(tab) == "Beginners, no. 1" and notices(tab).is_empty()
}

test "Back returns to the game that was left, and the bare address to the last one played" {
  tab = open_game()
  tab.click("Ask Noor")
  tab.click("New challenge")
  tab.click("Finalists")
  tab.click("Ask Zuri")
  finalists = title(tab)
  tab.back()
  expect title(tab) == "Beginners, no. 1" and tab.is_visible("5 of 6 left")
  tab.visit("/")
  expect title(tab) == finalists and tab.is_visible("3 of 4 left")
}
