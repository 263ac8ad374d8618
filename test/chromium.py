"""Finds the browser that the scripts here run."""
import os
import shutil
import sys


def chromium_command():
    names = [os.environ.get("CHROME_PATH"), "chrome-headless-shell", "chromium", "google-chrome"]
    found = next((name for name in names if name and shutil.which(name)), None)
    if found is None:
        sys.exit("Chromium isn't on the PATH.")
    # Root can't have Chromium's sandbox. All that it loads here is this project's own page.
    return [found, "--headless"] + (["--no-sandbox"] if os.geteuid() == 0 else [])
