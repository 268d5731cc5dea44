"""What the scripts do on the page."""
import json

DEAL = {"pone_play": 2, "dealer_play": 3, "pone_hand": 8, "dealer_hand": 8, "crib": 4,
        "dealer_pegged_first": False}


def old_league(games, name="Old League"):
    """A league of nine-deal games, as the page saved it before it kept a file."""
    game = {"season": "Winter", "date": "2026-11-03", "home": "Black Bull", "away": "White Rose",
            "target": 121, "first_dealer": "home", "deals": [DEAL] * 9}
    saved = {"league": {"name": name, "games": [game] * games}, "is_sample": False}
    return json.dumps(saved, separators=(",", ":"))


def enter_game(browser, players=None):
    browser.click("Enter a game")
    browser.type("#sheet-home", "Swan")
    browser.type("#sheet-away", "Crown")
    if players:
        browser.type("#sheet-home-player", players[0])
        browser.type("#sheet-away-player", players[1])
    browser.type("#cell-0-0", "2")
    browser.click("Save game")


def expect_games(browser, count):
    browser.click("League")
    browser.expect(f"\n{count:,} games · ")
