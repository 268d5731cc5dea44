#!/usr/bin/env python3
"""Has the browser refuse to read or to store files, while it still keeps text."""
from support.chromium import open_browser
from support.secretary import enter_game, expect_games, old_league

WARNING = "couldn’t be moved to safer storage"


def open_refusing(browser, method):
    refusal = f"{method} = () => {{ throw new DOMException('Refused', 'UnknownError') }}"
    script = browser.call("Page.addScriptToEvaluateOnNewDocument", source=refusal)
    browser.visit("/")
    browser.call("Page.removeScriptToEvaluateOnNewDocument", **script)
    browser.expect(WARNING)


def enter_unsafe_game(browser, count):
    enter_game(browser)
    browser.expect("Swan v Crown")
    expect_games(browser, count)
    assert WARNING in browser.screen() and "Saved" not in browser.screen()


# The league is kept, and moves once it can.
for method in ["IDBFactory.prototype.open", "IDBObjectStore.prototype.put"]:
    with open_browser() as browser:
        browser.save_as_old_page(old_league(3))
        open_refusing(browser, method)
        enter_unsafe_game(browser, 4)
        browser.visit("/")
        expect_games(browser, 4)
        browser.crash_and_reopen()
        expect_games(browser, 4)
        assert WARNING not in browser.screen()

# Changes to a league that a crash has set back never push out a game that was called saved.
with open_browser() as browser:
    browser.save_as_old_page(old_league(3))
    browser.visit("/")
    enter_game(browser)
    browser.expect("Saved Swan v Crown.")
    browser.save_as_old_page(old_league(3))
    open_refusing(browser, "IDBFactory.prototype.open")
    for count in [4, 5, 6]:
        enter_unsafe_game(browser, count)
    browser.visit("/")
    expect_games(browser, 4)
