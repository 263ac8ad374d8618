// The card that takes the stave's place before a sent quarrel, and after any.

pub view Curtain(children: view()) {
  <section class="curtain">children()</section>
}
