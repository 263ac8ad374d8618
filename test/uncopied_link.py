#!/usr/bin/env python3
"""Copies links on the built page, in a browser that refuses to.

A page test's clipboard never refuses, which is why this is a script.
"""
from chromium import open_tab

HELPERS = """
navigator.clipboard.writeText = () => Promise.reject(new DOMException("Refused", "NotAllowedError"));
document.execCommand = () => false;

const shows = words => document.body.innerText.includes(words);
const gauges = () => [...document.querySelectorAll("[role=meter]")].map(one => one.ariaValueNow).join(" ");
"""

REFUSED = "This browser wouldn't copy the link, so it's in the address bar."
TWO_JOKES = "#solo-1100_kmoqsqomkmoqsqomkmoqsqomk-1300_vtrprsurpmopromjlmoljgijl"


def a_quarrels_link_is_in_the_address_until_it_is_tried_again(tab):
    tab.press("The Solo", "Joke", "Joke", "Copy a link")
    tab.until(f"shows({REFUSED!r}) && location.hash === {TWO_JOKES!r} && shows('A sulk')")
    tab.press("Try it again")
    tab.until("shows('Try this quarrel again?')")
    tab.press("Start over")
    tab.until("find('#stave') && gauges() === '1 7 0' && location.hash === ''")


def a_week_stays_the_players_own(tab):
    tab.press("Start a new week", "Protest", "Protest", "Protest", "Protest", "Copy a link")
    tab.until(f"shows({REFUSED!r}) && location.hash.startsWith('#week1.1.')")
    tab.press("Next night")
    tab.until("find('#stave') && gauges() === '3 7 0' && location.hash === ''")


def main():
    with open_tab(HELPERS) as tab:
        for check in [a_quarrels_link_is_in_the_address_until_it_is_tried_again, a_week_stays_the_players_own]:
            tab.visit()
            check(tab)
            print(f"ok: {check.__name__}")


if __name__ == "__main__":
    main()
