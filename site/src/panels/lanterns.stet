import ../rules/night { Goal }

// A row of lanterns, one for each goal. They take their size from the text around them.
pub view Lanterns(lit: Int) {
  <span class="lanterns" role="img" aria-label="{lit} of {Goal.all.size} lanterns">
    for i in 0..Goal.all.size { <Lantern is_lit={i < lit}/> }
  </span>
}

pub view Lantern(is_lit: Bool) {
  <svg class="lantern" class.lit={is_lit} viewBox="0 0 20 30" aria-hidden="true">
    <path class="glass" d="M5 10h10l3 8l-4 8H6l-4-8Z"/>
    <path class="brass" d="M10 1v3M5 10l5-6l5 6ZM6 26l-1 3h10l-1-3Z"/>
    <path class="flame" d="M10 13q5 7 0 10q-5-3 0-10"/>
  </svg>
}
