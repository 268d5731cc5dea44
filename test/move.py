#!/usr/bin/env python3
"""Opens large leagues that the old page saved."""
from support.chromium import open_browser
from support.secretary import enter_game, expect_games, old_league

# This is the most that Chromium lets a site keep as text, counting the key.
ROOM = 5 * 1024 * 1024 - len("league")

with open_browser() as browser:
    browser.save_as_old_page(old_league(3600))
    browser.visit("/")
    expect_games(browser, 3600)
    enter_game(browser, players=("Ann", "Bob"))
    browser.expect("Saved Swan v Crown.")
    browser.crash_and_reopen()
    expect_games(browser, 3601)
    browser.visit("/")
    expect_games(browser, 3601)
    browser.expect("Ann\tSwan")
    browser.expect("Bob\tCrown")

    browser.click("League file")
    browser.click("Show the sample league")
    browser.click("Replace it")
    browser.expect("Calder Valley Crib League")
    browser.visit("/")
    expect_games(browser, 358)
    browser.crash_and_reopen()
    expect_games(browser, 358)

with open_browser() as browser:
    full = old_league(5160, name="x" * (ROOM - len(old_league(5160, name=""))))
    browser.save_as_old_page(full)
    browser.visit("/")
    expect_games(browser, 5160)
    browser.click("Edit scores")
    browser.click("Delete game")
    browser.expect("Deleted ")
    browser.crash_and_reopen()
    expect_games(browser, 5159)
