/* All that changes on a phone held sideways. The other sheets come after this one, so each selector
   here has one more class than the rule that it overrides. */

@media (560px <= width < 960px) and (height < 500px) {
  .house {
    --masthead-height: 3.25rem;
    --bottom-margin: 0.35rem;
    --room-below-masthead: calc(100svh - var(--masthead-height) - var(--bottom-margin));
  }

  .house .masthead { min-height: var(--masthead-height) }
  .house .masthead h1 { font-size: 3.2vw }

  /* The picture moves aside. It's small there, and has room for the marquee below it. */
  .house .theater { grid-template-columns: minmax(0, 2fr) minmax(0, 3fr); align-items: start }
  .house .proscenium { position: sticky; top: 0.5rem }
  .house .marquee { position: static; margin-top: 0.4rem }
  .house .topics { grid-template-columns: 1fr }

  /* The stave has to fit below the verdict, and its words have to fit on it. */
  .paper svg { max-height: calc(var(--room-below-masthead) - var(--two-line-verdict-height) - var(--desk-gap)) }
  .paper .margin { font-size: min(1rem, 2.5vw, 5svh) }

  /* A replay's buttons fit too, so that focusing one can't scroll the subtitle away. */
  .house .cinema { min-height: min(19rem, var(--room-below-masthead)); padding: 0.6rem }
  .cinema .subtitle { padding-block: 0.4rem }
  .cinema .subtitle p { font-size: 1.3rem }
}

/* Beside the picture, the desk is as narrow as on an upright phone, so both get smaller type. */
@media (560px <= width < 960px) and (height < 500px), (width < 720px) {
  .desk .verdict { font-size: 0.85rem }
  .desk .examples { gap: 0.25rem; font-size: min(0.8rem, 3.3vw) }
  .examples button { padding-inline: 0; font-size: inherit }
  .examples small { font-size: 0.7rem }
  .examples mark { padding-inline: 0.25em; font-size: 0.8em }
}
