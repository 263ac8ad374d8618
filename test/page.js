// chromium.py puts this in the built page, so that every script finds its way about in the same way.
const find = selector => document.querySelector(selector);

const button = label => [...document.querySelectorAll("button")]
  .find(one => (one.ariaLabel ?? one.textContent) === label);

const heHasFinished = () => /Your turn|thrown back/.test(find(".prompt")?.textContent);

// A ready-made reply waits for him to finish.
const canPress = label => button(label) && (heHasFinished() || !button(label).matches(".examples *"));
