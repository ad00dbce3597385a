// The counts that a bar shows to the pointer or the keyboard. They're in a hover card, since a
// `data-tip` is read only once, and is hidden by the scroll that brings the focus to it.
import page
import widgets/floating
import widgets/tooltips

// A bar takes the next turn when the pointer or the focus comes to it. Only the latest shows its
// counts, so two never overlap.
var latest_turn = 0

pub view WithCounts(counts: Str, children: view(), ...span) {
  var turn: Int? = none
  live is_latest = @turn == @latest_turn

  fn take_turn() {
    if @is_latest { return }
    @latest_turn += 1
    @turn = @latest_turn
  }

  // Tab may scroll another bar under a resting pointer, which mustn't take the keyboard's turn.
  <tooltips.HoverCard
    class="counted"
    popup_label="Counts"
    placement={floating.Placement { align: :center }}
    delay={300ms}
    on.focusin={take_turn()}
    on.pointermove={take_turn()}
    on.pointerenter={if not page.exists(".counted :focus-visible") { take_turn() }}
    ...
  >
    view label() { children() }
    if @is_latest { <span role="tooltip">{counts}</span> }
  </tooltips.HoverCard>
}
