// The contest's rules, in a few lines.

pub view Rules() {
  <ul class="contest-rules">
    <li><i class="for-width"></i><span>"You pay your range's " <b>"width"</b> "."</span></li>
    <li>
      <i class="for-misses"></i>
      <span>
        "A " <b>"miss"</b> " adds a multiple of its distance. A reading on either end is inside."
      </span>
    </li>
    <li>
      <i class="for-skips"></i>
      <span>"A " <b>"skip"</b> " costs the same as the worst answer."</span>
    </li>
  </ul>
  <p class="muted">
    "Ranges are hidden until the deadline, and fixed after it. The lowest total wins."
  </p>
}
