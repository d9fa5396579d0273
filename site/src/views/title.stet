// The heading of a step.

// The heading takes the focus, and not a button, so that a key that's pressed twice confirms
// nothing.
pub view Title(kicker: Str, children: view()) {
  <hgroup>
    <p class="kicker">{kicker}</p>
    <h2 tabindex="-1" autofocus>children()</h2>
  </hgroup>
}
