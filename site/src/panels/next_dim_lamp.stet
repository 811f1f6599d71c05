import ../outlook

// This is beside the clock. An upright phone has no room there, and scrolls the clock away to show
// a lamp, so it has this among the tools.
pub view NextDimLamp(...button) {
  <button disabled={outlook.next_dimming is none} on.click={outlook.go_to_next_dim_lamp()} ...>
    "Next dim lamp"
  </button>
}
