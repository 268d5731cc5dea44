#!/usr/bin/env python3
"""Kills the browser three seconds after the page has called a change saved."""
from support.chromium import open_browser
from support.secretary import enter_game, expect_games, old_league

with open_browser() as browser:
    browser.save_as_old_page(old_league(3))
    browser.visit("/")
    enter_game(browser)
    browser.expect("Saved Swan v Crown.")
    browser.crash_and_reopen()
    expect_games(browser, 4)

    browser.click("Edit scores")
    browser.click("Delete game")
    browser.expect("Deleted ")
    browser.crash_and_reopen()
    expect_games(browser, 3)
